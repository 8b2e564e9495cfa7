// The field for parties and employers. It looks and works like a MultiSelect, but can't be one,
// since that always ends an entry at a comma.
import text_search
import widgets/combobox
import widgets/list_keys
import ../rules/entries
import ../rules/names { Name }
import ../state
import ./wording { names_text }

pub view NamesField(id: HtmlName, label: Str, hint: Str = "", edit chosen: List<Name>) {
  var typed = ""

  // A name that's back in the field stays chosen until its correction is entered.
  var correcting: Name? = none
  var announcement = ""
  var is_mouse_down = false
  live chips = @chosen.filter(name => name != @correcting)
  live known = state.clinic.known_names()
  live offered = suggestions(Name(@typed), @known, @chosen)

  fn enter(texts: [Text]) {
    entered = names.from_entries(texts)
    place = @chosen.find_where(name => name == @correcting) else @chosen.size
    @chosen = names.without_repeats(@chips[..place] + entered + @chips[place..])
    @correcting = none
    @typed = ""
    if not entered.is_empty() { @announcement = "Added: {names_text(entered)}" }
  }

  fn enter_typed() { enter([@typed]) }

  // A context menu can swallow the release, so a key counts as one too.
  task watch_mouse {
    loop {
      await Window.wait_for(["mousedown"])
      @is_mouse_down = true
      await Window.wait_for(["mouseup", "keydown"])
      @is_mouse_down = false
    }
  }

  // A new row of chips could push Save out from under a click. So the name is chosen at once, but
  // stays in the field until the mouse is let go.
  action leave() {
    restart if running

    name = Name(@typed)
    enter_typed()
    if not @is_mouse_down { return }
    @correcting = name
    @typed = name.text
    await until not @is_mouse_down
    enter_typed()
  }

  fn take_input(text: Str) {
    var pieces = entries.split(text)
    unfinished = pieces.pop() else panic("a split always has a last piece")
    if not pieces.is_empty() { enter(pieces) }
    @typed = unfinished
  }

  // Left to itself, the browser would turn a paste's line breaks into spaces.
  fn take_paste(event: TextEvent) {
    (from, to) = event.selection else return
    pieces = entries.split(@typed[..from] + event.text + @typed[to..])
    if pieces.size == 1 { return }
    event.prevent_default()
    enter(pieces)
  }

  fn correct(name: Name) {
    enter_typed()
    @correcting = name
    @typed = name.text
    @announcement = "Editing: {name.text}"
    Window.focus(id)
  }

  fn remove(name: Name) {
    @chosen.retain(other => other != name)
    @announcement = "Removed: {name.text}"
    Window.focus(id)
  }

  fn press_in_field(event: KeyEvent) {
    match event.key {
      "Enter" if not @typed.is_empty() or @correcting is not none => enter_typed()
      "Escape" if @correcting is not none => {
        @correcting = none
        @typed = ""
      }
      "Backspace" if @typed.is_empty() and not event.repeat => correct(@chips.last() else return)
      "ArrowLeft" if @typed.is_empty() and not @chips.is_empty() => focus_chip(@chips.size - 1)
      else => return
    }

    event.prevent_default()
  }

  fn press_on_chip(event: KeyEvent, at: Size) {
    if event.key is "Backspace" | "Delete" {
      remove(@chips[at])
    } else {
      move = list_keys.move_for(event.key, :row) else return
      ends: list_keys.Ends = if move == :next { :leave } else { :stop }
      match list_keys.item_after(move, at, @chips.size, ends, _ => true) {
        some(next) => focus_chip(next)
        none => Window.focus(id)
      }
    }

    event.prevent_default()
  }

  fn focus_chip(at: Int) { Window.focus("{id}-chip-{at}") }

  <div class="field">
    <label for={id}>{label}</label>
    <div
      class="multi-select"
      role="presentation"
      on.click={if event.target_is_self { Window.focus(id) }}
      on.keydown={if event.in_text_field { press_in_field(event) }}
    >
      // If the next name inherited this one's buttons, it would get the rest of a double click.
      for at, name in @chips key name.text {
        // A press leaves the focus in the field, so that the chips don't move before the click.
        <span class="chip" on.mousedown={event.prevent_default()}>
          <button type="button" class="plain chip-name" tabindex="-1" on.click={correct(name)}>
            {name.text}
          </button>
          <button
            type="button"
            id="{id}-chip-{at}"
            class="plain chip-remove"
            tabindex="-1"
            aria-label="Remove: {name.text}"
            on.click={remove(name)}
            on.keydown={press_on_chip(event, at)}
          >
            "×"
          </button>
        </span>
      }
      <combobox.Combobox
        id={id}
        text={@typed}
        options={@offered}
        no_options=""
        on.input={take_input(value)}
        on.paste={take_paste(event)}
        on.pick={enter([value])}
        on.blur={leave()}
      >
        view row(option) { {option} }
      </combobox.Combobox>
      <span class="sr-only" role="status">{@announcement}</span>
    </div>
    <small class="muted">
      "A comma is part of the name. Enter, a semicolon, a pasted line break or tab, or leaving "
      "the field ends it. {hint}"
    </small>
  </div>
}

fn suggestions(typed: Name, known: [Name], chosen: [Name]) -> List<Text> {
  if typed.text.is_empty() { return [] }
  matches = known.filter(name => text_search.contains(name.text, typed.text))
  names.texts(matches.filter(name => not name.is_among(chosen)))
}
