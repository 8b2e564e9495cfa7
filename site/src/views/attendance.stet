// Which supervisor attends a hearing, as the board, the Hearings screen and a case's panel show it.
import icons { Icon }
import locale
import time { Date }
import ../rules/clinic { CaseId, SupervisorId }
import ../state
import ./screens
import ./wording { excuse_text }

pub live gaps = state.cover.gaps(state.term)

// This is empty for an open case.
pub fn attendant_text(id: CaseId, day: Date) -> Text {
  own = state.term.teams.get(id)?.supervisor else return ""
  attendant = state.cover.at(id, day) else return "No supervisor"
  name = state.clinic.supervisors[attendant].name
  if attendant == own {
    name
  } else {
    "{name}, standing in for {state.clinic.supervisors[own].name}"
  }
}

pub fn is_gap(id: CaseId, day: Date) -> Bool {
  state.term.teams.has(id) and state.cover.at(id, day) is none
}

// Returns each supervisor's reason if the hearing has nobody, and otherwise nothing.
pub fn excuses(id: CaseId, day: Date) -> List<Text> {
  if not is_gap(id, day) { return [] }
  state.clinic.supervisors.map(
    (it, _) => excuse_text(state.clinic, it, state.cover.excuse(state.term, id, day, it))
  )
}

pub view Attendant(id: CaseId, day: Date) {
  <span class="attendant" class.badge={is_gap(id, day)} class.danger={is_gap(id, day)}>
    {attendant_text(id, day)}
  </span>
}

pub view ChoiceSelect(id: CaseId, day: Date) {
  if not state.term.teams.has(id) { return }

  offered = state.term.choosable(id, day).map(it => (Int(it), state.clinic.supervisors[it].name))

  <select
    class="choice screen-only"
    aria-label="Who attends {state.clinic.cases[id].code_name} on {locale.date(day)}"
    value={state.term.chosen_for(id, day).map(it => Int(it))}
    on.change={state.choose_attendant(id, day, value.map(it => SupervisorId(it)))}
  >
    <option value="">"No choice"</option>
    for (who, name) in offered.sorted_by(person => person.1) key who {
      <option value="{who}">{name}</option>
    }
  </select>
}

pub view CaseHearings(id: CaseId) {
  case = state.clinic.cases.get(id) else return

  if case.hearings.is_empty() or not state.term.teams.has(id) { return }

  <h3>"Who attends"</h3>
  <ul class="list attendance">
    for day in case.hearings key "{day}" {
      reasons = excuses(id, day)
      <li>
        <span class="muted">{locale.date(day)}</span>
        <div>
          <Attendant id={id} day={day}/>
          if not reasons.is_empty() { <small>{reasons.join(" ")}</small> }
        </div>
        <ChoiceSelect id={id} day={day}/>
      </li>
    }
  </ul>
}

pub view GapAlert() {
  if @gaps.is_empty() { return }

  <div class="notice gap-alert">
    <Icon class="warning" name={icons.calendar_x}/>
    <p>"{@gaps.size.with_noun("hearing has", "hearings have")} no supervisor."</p>
    <button class="small screen-only" on.click={screens.show(:hearings)}>"Review hearings"</button>
  </div>
}
