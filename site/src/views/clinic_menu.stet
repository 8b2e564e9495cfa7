// What can be done with the clinic as a whole: printing, saving to a file, and starting again.
import browser
import icons { Icon }
import json
import uploads
import widgets/dialog
import widgets/menus { Menu, MenuItem }
import widgets/toasts
import ../example { example_term }
import ../loading
import ../rules/clinic { Clinic }
import ../rules/roster
import ../rules/term { Term }
import ../state
import ./unread { UnreadItems }

pub view ClinicMenu() {
  var is_opening = false

  <Menu class="ghost icon" aria-label="Clinic menu">
    view label() { <Icon name={icons.menu}/> }
    <MenuItem on.click={print_screen()}>"Print this screen"</MenuItem>
    <MenuItem on.click={Files.download(File([roster.as_csv(state.term)], "clinic-roster.csv"))}>
      "Download the roster, without parties"
    </MenuItem>
    <MenuItem on.click={Files.download(File([json.encode(state.term)], "clinic-backup.json"))}>
      "Download a backup"
    </MenuItem>
    <MenuItem on.click={@is_opening = true}>"Open a backup"</MenuItem>
    <MenuItem on.click={start_empty()}>"Start an empty clinic"</MenuItem>
    <MenuItem on.click={show_example()}>"Show the example"</MenuItem>
    <UnreadItems/>
  </Menu>
  if @is_opening { <OpenBackup on.close={@is_opening = false}/> }
}

action print_screen() {
  skip if running

  await next_draw()  // Otherwise the menu would be printed too.
  Window.print()
}

pub action start_empty() {
  skip if running

  if await may_replace_clinic() { state.replace_term(Term(Clinic {})) }
}

action show_example() {
  skip if running

  if await may_replace_clinic() { state.replace_term(example_term, is_example: true) }
}

// Asks first, unless there's no work to lose.
pub fn may_replace_clinic() -> Bool {
  is_untouched_example = state.clinic == example_term.clinic and state.term.choices.is_empty()
  if state.clinic == Clinic {} or is_untouched_example { return true }
  await dialog.confirm(
    "Replace this clinic?",
    detail: "Undo can bring it back until you close or reload the page.",
    accept: "Replace",
    is_destructive: true,
  )
}

view OpenBackup(on.close) {
  var is_refused = false

  action open(files: List<File>) {
    skip if running

    file = files.first() else return
    text = await Files.read_text(file) else ""
    restored = json.try_decode<Term>(text)
    @is_refused = restored is none
    if restored is some(term) and await may_replace_clinic() {
      state.replace_term(term)
      toasts.show("The backup is open.", kind: :success)
      loading.check_backup(text, state.term)
      await on.close()
    }
  }

  <dialog.Dialog aria-label="Open a backup" on.close={on.close()}>
    <div class="stack">
      <h2>"Open a backup"</h2>
      <uploads.DropZone class="empty" on.files={open(value)}>
        <p>"Drop a backup here. It's read on this device, and isn't sent anywhere."</p>
        <uploads.FileButton accept=".json" multiple={false} on.files={open(value)}>
          "Choose a file"
        </uploads.FileButton>
      </uploads.DropZone>
      if @is_refused {
        <p class="danger" role="alert">
          "That file isn't a backup from this page, so nothing has changed."
        </p>
      }
      <button on.click={on.close()}>"Close"</button>
    </div>
  </dialog.Dialog>
}
