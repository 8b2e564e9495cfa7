// The dialog in which the director hands a supervisor's cases to a colleague. Its rule is in
// rules/takeover.stet.
import locale
import widgets/dialog
import ../rules/clinic { SupervisorId }
import ../rules/takeover { Takeover }
import ../rules/workload
import ../state
import ./wording { staying_text }

pub fn is_offered(from: SupervisorId) -> Bool {
  state.clinic.supervisors.size > 1 and state.term.teams.any((_, team) => team.supervisor == from)
}

fn colleagues_by_name(from: SupervisorId) -> List<SupervisorId> {
  var ids = state.clinic.supervisors.keys().filter(id => id != from)
  locale.sort_by(edit ids, id => state.clinic.supervisors[id].name)
  ids
}

fn can_take_any(from: SupervisorId, to: SupervisorId) -> Bool {
  state.clinic.supervisors.has(to) and not Takeover(state.term, from, to).taken.is_empty()
}

fn hours_text(id: SupervisorId) -> Text {
  workload.of_supervisor(state.term, id).hours.with_noun("hour", "hours")
}

pub view HandOverDialog(from: SupervisorId, on.close) {
  var picked: SupervisorId? = none

  // Another tab may remove the colleague who was picked, or rule him out of all her cases.
  live chosen: SupervisorId? = if @picked is some(to) and can_take_any(from, to) {
    to
  } else {
    none
  }

  // It may also remove her, or hand over her cases first.
  task close_when_not_offered {
    run while not is_offered(from)

    on.close()
  }

  name = state.clinic.supervisors.get(from)?.name else return
  cases = workload.of_supervisor(state.term, from).cases.size.with_noun("case", "cases")

  <dialog.Dialog class="hand-over screen-only" aria-label="Hand over cases" on.close={on.close()}>
    <form
      on.submit={
        state.hand_over(from, @chosen else return)
        on.close()
      }
    >
      <h2>"Hand over cases"</h2>
      <p>"{name} has {cases} and {hours_text(from)}."</p>
      <fieldset>
        <legend>"Who takes them?"</legend>
        for to in colleagues_by_name(from) {
          <Colleague from={from} to={to} is_chosen={@chosen == to} on.choose={@picked = to}/>
        }
      </fieldset>
      <footer>
        <button type="button" on.click={on.close()}>"Cancel"</button>
        <button class="primary" disabled={@chosen is none}>"Hand over"</button>
      </footer>
    </form>
  </dialog.Dialog>
}

view Colleague(from: SupervisorId, to: SupervisorId, is_chosen: Bool, on.choose) {
  name = state.clinic.supervisors.get(to)?.name else return
  offer = Takeover(state.term, from, to)
  staying = staying_text(state.clinic, from, to, offer)

  <label>
    <input
      type="radio"
      name="colleague"
      disabled={offer.taken.is_empty()}
      checked={is_chosen}
      on.change={on.choose()}
    />
    <span class="row">
      <strong>{name}</strong>
      <span class="muted end">{hours_text(to)}</span>
    </span>
    if not staying.is_empty() { <small class="warning">{staying}</small> }
  </label>
}
