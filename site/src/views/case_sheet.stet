// One case in full: its team or its obstacles, and whether each pair could take it.
import icons { Icon }
import widgets/dialog
import ../planning/placing
import ../rules/clinic { Case, CaseId, Pair }
import ../rules/obstacles { blockers, obstacles }
import ../rules/workload
import ../state
import ./attendance { CaseHearings }
import ./pins { CasePin, pinned_names }
import ./screens
import ./wording { blocker_text, dates_text, names_text, obstacle_text, team_text }

pub view CaseLink(id: CaseId) {
  case = state.clinic.cases.get(id) else return

  <button class="plain case-link" on.click={screens.show_case(id)}>{case.code_name}</button>
}

pub view CaseSheet(id: CaseId) {
  case = state.clinic.cases.get(id) else return

  <dialog.Sheet
    side={:right}
    class="case-sheet"
    aria-label="About {case.code_name}"
    on.close={screens.show_case(none)}
  >
    <div class="stack">
      <div class="row">
        <h2>{case.code_name}</h2>
        <button class="end" on.click={screens.edit_case(id)}>
          <Icon name={icons.pencil}/>"Edit"
        </button>
        <button class="ghost icon" aria-label="Close" on.click={screens.show_case(none)}>
          <Icon name={icons.x}/>
        </button>
      </div>
      <Standing id={id} case={case}/>
      <dl class="facts">
        <Fact label="Parties" text={names_text(case.parties)}/>
        <Fact label="Languages" text={names_text(case.languages)}/>
        <Fact label="Hearings" text={dates_text(case.hearings)}/>
        <Fact label="Hours" text="{case.hours}"/>
        <Fact label="Pinned to" text={pinned_names(case)}/>
      </dl>
      <CaseHearings id={id}/>
      if not state.term.pairs.is_empty() {
        <h3>"Who could take it"</h3>
        <ul class="list verdicts" tabindex="-1">
          for pair in state.pairs_by_name() key "{pair.first}-{pair.second}" {
            <Verdict id={id} case={case} pair={pair}/>
          }
        </ul>
      }
    </div>
  </dialog.Sheet>
}

view Fact(label: Str, text: Str) {
  <dt class="muted">{label}</dt>
  <dd>
    if text.is_empty() { "–" } else { {text} }
  </dd>
}

view Standing(id: CaseId, case: Case) {
  <div class="standing" class.open={not state.term.teams.has(id)}>
    <div>
      if state.term.teams.get(id) is some(team) {
        <strong>{team_text(state.clinic, team)}</strong>
      } else {
        <strong>"This case is open."</strong>
        for i, obstacle in obstacles(state.term, case) key i {
          <p>{obstacle_text(state.clinic, case, obstacle)}</p>
        }
      }
    </div>
    <CasePin id={id}/>
  </div>
}

view Verdict(id: CaseId, case: Case, pair: Pair) {
  if not state.term.pairs.has(pair) { return }

  name = state.clinic.pair_name(pair)
  has_it = state.term.teams.get(id)?.pair == pair
  found = if has_it { [] } else { blockers(state.term, pair, case) }

  <li>
    if found.is_empty() {
      <Icon class="success" name={icons.check}/>
    } else {
      <Icon class="muted" name={icons.ban}/>
    }
    <div>
      <span>
        "{name} "<span class="muted">"· {workload.of_pair(state.term, pair).hours} h"</span>
      </span>
      for i, blocker in found key i {
        <small class.conflict={blocker is :conflict(_)}>
          {blocker_text(state.clinic, pair, blocker)}
        </small>
      }
    </div>
    if has_it {
      <span class="badge success">"Has it"</span>
    } else if placing.give(state.term, state.cover, id, pair) is not none {
      <button
        class="small"
        aria-label="Give and pin to {name}"
        on.click={state.give_case(id, pair)}
      >
        "Give and pin"
      </button>
    }
  </li>
}
