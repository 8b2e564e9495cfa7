// The controls that pin a relationship which has already begun.
import icons { Icon }
import locale
import ../rules/clinic { Case, CaseId, Pair, Pins, StudentId, SupervisorId }
import ../state

pub view PairPin(pair: Pair) {
  is_pinned = state.clinic.pinned_pairs.has(pair)

  <PinButton
    name={state.clinic.pair_name(pair)}
    is_pinned={is_pinned}
    tip={if is_pinned { "Pinned as partners" } else { "Keep them partners" }}
    on.toggle={state.edit_records(it => if is_pinned {
      it.unpin_pair(pair)
    } else {
      it.pin_pair(pair)
    })}
  />
}

// Pins a case's whole team, or takes off whatever pins it has.
pub view CasePin(id: CaseId) {
  case = state.clinic.cases.get(id) else return
  is_pinned = not case.pins.is_empty()
  next = if is_pinned { Pins {} } else { (state.term.teams.get(id) else return).as_pins() }

  <PinButton
    name={case.code_name}
    is_pinned={is_pinned}
    tip={if is_pinned { "Pinned to {pinned_names(case)}" } else { "Keep this team on it" }}
    on.toggle={state.edit_records(it => it.cases[id].pins = next)}
  />
}

pub fn pinned_names(case: Case) -> Text {
  var people = case.pins.students.map(id => state.clinic.name_of(id))
  if case.pins.supervisor is some(id) { people.push(state.clinic.supervisors[id].name) }
  locale.list(people)
}

view PinButton(name: Str, is_pinned: Bool, tip: Str, on.toggle) {
  <button
    class="ghost icon small pin screen-only"
    aria-label="Pin {name}"
    aria-pressed={is_pinned}
    data-tip={tip}
    on.click={on.toggle()}
  >
    <Icon name={icons.pin}/>
  </button>
}

pub view StudentSelect(label: Str, edit chosen: Int?, except: StudentId? = none) {
  people = state.clinic.students
    .filter((id, _) => id != except)
    .map((id, student) => (Int(id), student.name))

  <PersonSelect label={label} people={people} chosen={edit @chosen}/>
}

pub view SupervisorSelect(label: Str, edit chosen: Int?) {
  people = state.clinic.supervisors.map((id, supervisor) => (Int(id), supervisor.name))

  <PersonSelect label={label} people={people} chosen={edit @chosen}/>
}

view PersonSelect(label: Str, people: [(Int, Text)], edit chosen: Int?) {
  <label>
    {label}
    <select value={edit @chosen}>
      <option value="">"Planner's choice"</option>
      for (id, name) in people.sorted_by(person => person.1) key id {
        <option value="{id}">{name}</option>
      }
    </select>
  </label>
}
