// The parts that the forms for cases, students and supervisors share.
import icons { Icon }
import text_search
import time { Date }
import unicode
import widgets/combobox
import widgets/dialog
import ../rules/names { Name }
import ../state
import ./names_field { NamesField }

// Ids are random so that two tabs can't hand out the same one, and none is used again.
pub fn new_id() -> Int { Random.below(1 << 50) }

// A click outside doesn't close it, since that would lose a form that's half filled. `on.save` is
// given the days in its DaysField.
pub view FormDialog(title: Str, on.save: List<Date>, on.close, children: view()) {
  // Passing `form` fills each parameter from the inputs that have its name. So `days` has to be the
  // name of the inputs in DaysField, and nothing else connects the two.
  fn save(days: List<Date?>) { on.save(days_to_save(days)) }

  <dialog.AlertDialog class="record-form" aria-label={title} on.close={on.close()}>
    <form on.submit={save(form)}>
      <h2>{title}</h2>
      children()
      <footer>
        <button type="button" on.click={on.close()}>"Cancel"</button>
        <button class="primary">"Save"</button>
      </footer>
    </form>
  </dialog.AlertDialog>
}

// Returns whether the record `id` may have this name among the others of its kind. If not, it sets
// the `problem` that NameField shows, and takes the focus there.
pub fn check_name<Id: Key, Record>(
  name: Str,
  id: Id,
  records: Map<Id, Record>,
  name_of: fn(Record) -> Text,
  edit problem: Text?,
) -> Bool {
  var taken = List<Text>()
  for other, record in records {
    if other != id { taken.push(name_of(record)) }
  }

  problem = name_problem(name, taken)
  if problem is not none { Window.focus("name") }
  problem is none
}

// People and cases are shown by name alone, so each needs one that no other has.
fn name_problem(name: Str, taken: [Text]) -> Text? {
  wanted = unicode.name_key(name)
  if wanted.is_empty() { return "Enter a name." }
  if taken.any(other => unicode.name_key(other) == wanted) { return "That name is already in use." }
  none
}

pub view NameField(label: Str, edit name: Text, edit problem: Text?) {
  <div class="field">
    <label for="name">{label}</label>
    <input
      id="name"
      autofocus
      autocomplete="off"
      aria-invalid={@problem is not none}
      value={edit @name}
      on.input={@problem = none}
    />
    if @problem is some(problem) { <small class="danger" role="alert">{problem}</small> }
  </div>
}

// Unlike a party or an employer, a language ends at a comma.
pub view LanguagesField(label: Str, hint: Str, edit chosen: List<Name>) {
  var typed = ""
  live offered = suggestions(Name(@typed), state.clinic.known_languages(), @chosen)

  <div class="field">
    <label for="languages">{label}</label>
    <combobox.MultiSelect
      id="languages"
      allows_custom={true}
      no_options=""
      chosen={@chosen.map(to_option)}
      options={@offered.map(to_option)}
      on.search={@typed = value}
      on.change={@chosen = names.from_entries(value.map(option => option.label))}
    />
    <small class="muted">{hint}</small>
  </div>
}

// Enter takes the first suggestion, so that has to be what was typed. Otherwise "Malay" could be
// saved as "Malayalam".
fn suggestions(typed: Name, known: [Name], chosen: [Name]) -> List<Name> {
  if typed.text.is_empty() or typed.is_among(chosen) { return [] }
  matches = known.filter(name => text_search.contains(name.text, typed.text))
  if matches.is_empty() { [] } else { names.without_repeats([typed] + matches) }
}

pub view EmployersField(edit chosen: List<Name>) {
  <NamesField
    id="employers"
    label="Past employers and other ties"
    hint="A case with any of these as a party is a conflict."
    chosen={edit @chosen}
  />
}

fn to_option(name: Name) -> combobox.Option {
  combobox.Option { value: name.text, label: name.text }
}

data DayRow { key id: Int, saved: Date? = none }

// A field for each day. Any of them may be left blank. Only the browser's own field can hold an
// impossible or unfinished date, so no var is tied to one, and each stays with its row until Save.
// FormDialog's `save` then reads them by their name, "days". So this has to be in a FormDialog, and
// the only one in it.
pub view DaysField(label: Str, noun: Str, saved: [Date]) {
  var rows = rows_for(saved)

  <div class="field" role="group" aria-label={label} tabindex="-1">
    <span class="caption">{label}</span>
    <div class="days">
      for i, row in @rows {
        <span class="day">
          <input
            type="date"
            name="days"
            aria-label="{noun} {i + 1}"
            min="2000-01-01"
            max="9999-12-31"
            value={row.saved}
          />
          <button
            type="button"
            class="ghost icon small"
            aria-label="Remove {noun.lower_ascii()} {i + 1}"
            on.click={_ = @rows.remove(i)}
          >
            <Icon name={icons.x}/>
          </button>
        </span>
      }
      <button type="button" class="ghost small" on.click={@rows.push(DayRow { id: new_id() })}>
        <Icon name={icons.plus}/>"Add a day"
      </button>
    </div>
  </div>
}

fn rows_for(days: [Date]) -> List<DayRow> {
  if days.is_empty() { return [DayRow { id: new_id() }] }
  days.map(day => DayRow { id: new_id(), saved: day })
}

fn days_to_save(entered: [Date?]) -> List<Date> {
  var days = List<Date>()
  for entry in entered {
    if entry is some(day) and not days.has(day) { days.push(day) }
  }

  days.sorted()
}
