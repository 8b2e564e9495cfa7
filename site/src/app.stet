import site
import widgets/dialog
import widgets/shortcuts { Command }
import widgets/tabs
import widgets/toasts
import widgets/tooltips
import ./state
import ./unreadable
import ./views/board { Board }
import ./views/case_form { CaseForm }
import ./views/case_sheet { CaseSheet }
import ./views/cases { Cases }
import ./views/clinic_menu
import ./views/conflicts { Conflicts }
import ./views/hearings { Hearings }
import ./views/masthead { Masthead }
import ./views/screens { Screen }
import ./views/students { Students }
import ./views/supervisors { Supervisors }
import ./views/welcome { ExampleNotice }

const config = site.Config { base: "./" }

// What's entered stays in the browser.
claim never uses network

// No handler opens another clinic in place of this one without asking.
claim before state.replace_term(_, _) { clinic_menu.may_replace_clinic() returned true }

// Nor does one discard a clinic that couldn't be read.
claim before unreadable.discard(_) { dialog.confirm returned true }

type Shortcut = undo | redo

const commands = [
  Command { id: Shortcut.undo, label: "Undo", keys: "mod+z" },
  Command { id: Shortcut.redo, label: "Redo", keys: "mod+shift+z" },
]

view Page() {
  var listener = shortcuts.Listener()

  <div
    on.keydown={
      shortcut = @listener.press(event, commands) else return
      match shortcut {
        :undo => state.undo_change()
        :redo => state.redo_change()
      }
    }
  >
    <Masthead/>
    <ExampleNotice/>
    <main><Screens/></main>
    if screens.shown_case is some(id) { <CaseSheet id={id}/> }
    // The key starts the form over if another tab changes this case.
    if screens.edited_case is some(id) {
      <CaseForm key={state.clinic.cases.get(id)} id={id} on.close={screens.edit_case(none)}/>
    }
    <dialog.ConfirmDialog/>
    <toasts.ToastList/>
    <tooltips.Tooltips/>
  </div>
}

view Screens() {
  <tabs.Tabs
    id="screens"
    class="screen-only"
    aria-label="Screens"
    items={Screen.all}
    selected={screens.current}
    on.select={screens.show(value)}
  >
    view label(screen) { {screen.label} }
  </tabs.Tabs>
  <tabs.Panel id="screens" class="screen">
    match screens.current {
      :teams => <Board/>
      :cases => <Cases/>
      :students => <Students/>
      :supervisors => <Supervisors/>
      :conflicts => <Conflicts/>
      :hearings => <Hearings/>
    }
  </tabs.Panel>
}
