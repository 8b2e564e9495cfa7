// Chooses a supervisor for each case that has a pair.
import random { Rng }
import ../rules/candidates { Candidates }
import ../rules/clinic { CaseId, Clinic }
import ../rules/eligibility { fit_for, is_conflicted }
import ../rules/term { Choice, Team, Term }
import ./court_days { CourtDay }
import ./pairing { Pairing }
import ./refining
import ./rota { Draft, Rota, RotaCase }
import ./search { positions_where }
import ./trimming

// How often `alter` hands over a case alone, without the rest of its pair's.
const chance_to_hand_one_case = 0.5

pub fn choose_supervisors(
  term: Term,
  pairing: Pairing,
  choices: [Choice],
  steps: Size,
  minds_changes: Bool,
) -> Map<CaseId, Team> {
  var teams = Map<CaseId, Team>()
  if pairing.holders.is_empty() { return teams }

  rota = rota_for(term, pairing, choices, minds_changes: minds_changes)
  var best = with_new_cases_placed(rota, steps)
  if rota.cases.any(case => case.held_by is not none) { best = with_handovers(rota, best, steps) }

  for position, id in pairing.holders.keys() {
    teams[id] = Team {
      pair: pairing.holders[id],
      supervisor: term.clinic.supervisors.key_at(best.chosen[position]),
    }
  }

  teams
}

fn rota_for(term: Term, pairing: Pairing, choices: [Choice], minds_changes: Bool = true) -> Rota {
  lasting = choices.filter(choice => pairing.holders.has(choice.case) and can_last(term, choice))
  days = court_days.of_cases(term.clinic, pairing.holders.keys(), lasting)
  Rota {
    cases: pairing.holders.map(
      (id, _) => rota_case(term, pairing, lasting, days, id, minds_changes)
    ),
    days,
    pair_count: pairing.pairs.size,
    supervisor_count: term.clinic.supervisors.size,
  }
}

// Someone with an unanswered near match can only attend as the case's own supervisor.
fn needs_own(clinic: Clinic, choice: Choice) -> Bool {
  fit_for(clinic, choice.supervisor, clinic.cases[choice.case], choice.day) == :if_own
}

// From scratch, such a supervisor may no longer have the case, and can't be given it again.
fn can_last(term: Term, choice: Choice) -> Bool {
  not needs_own(term.clinic, choice) or term.teams.get(choice.case)?.supervisor == choice.supervisor
}

fn rota_case(
  term: Term,
  pairing: Pairing,
  choices: [Choice],
  days: [CourtDay],
  id: CaseId,
  minds_changes: Bool,
) -> RotaCase {
  clinic = term.clinic
  case = clinic.cases[id]
  position =
    pairing.holders.position(id) else panic("only a case that has a pair needs a supervisor")
  candidates = Candidates.on(term, id)
  kept = choices.first_where(choice => choice.case == id and needs_own(clinic, choice))?.supervisor
  RotaCase {
    hours: case.hours,
    pair: pairing.pairs.find(pairing.holders[id]) else panic("a case is held by one of the pairs"),
    able: positions_where(
      clinic.supervisors.keys(),
      it => candidates.has_supervisor(it) and (kept else it) == it,
    ),
    held_by: holder_of(term, id, minds_changes),
    days: positions_where(days, day => day.cases.has(position)),
    away: positions_where(
      clinic.supervisors.values(),
      it => it.days_away.any(day => case.hearings.has(day)),
    ),
    rivals: positions_where(
      pairing.holders.keys(),
      other => other != id and clinic.cases[other].hearings.any(day => case.hearings.has(day)),
    ),
    familiar: pairing.holders.keys()
      .filter(other => pairing.holders[other] == pairing.holders[id])
      .filter_map(other => holder_of(term, other, minds_changes)),
    conflicted_pairs: positions_where(
      pairing.pairs.flat_map(pair => pair.members()),
      it => is_conflicted(clinic.students[it].employers, case),
    ).map(seat => seat / 2),
    conflicted_supervisors: positions_where(
      clinic.supervisors.values(),
      it => is_conflicted(it.employers, case),
    ),
  }
}

fn holder_of(term: Term, id: CaseId, minds_changes: Bool) -> Int? {
  if not minds_changes { return none }
  term.clinic.supervisors.position(try term.teams.get(id)?.supervisor)
}

// Shares out the cases that have no supervisor yet, and leaves the others where they are.
fn with_new_cases_placed(take rota: Rota, steps: Size) -> Draft {
  for edit case in rota.cases {
    if case.held_by is some(holder) { case.able = [holder] }
  }

  start = rota.draft(rota.cases.map(case => case.able[0]))
  new_cases = positions_where(rota.cases, case => case.held_by is none)
  if new_cases.is_empty() { return start }
  reshuffle(rota, start, new_cases, steps * new_cases.size / rota.cases.size)
}

// Small changes come first, so that the two bolder searches have a good plan to beat. Those may
// hand over far more cases than their gain needs, which the last two steps take back.
fn with_handovers(rota: Rota, present: Draft, steps: Size) -> Draft {
  var best = refining.refine(rota, present, steps)
  best = refining.untangle(rota, best, 20 * steps)
  best = reshuffle(rota, best, positions_where(rota.cases, _ => true), steps)
  trimming.trim(rota, refining.refine(rota, best, steps))
}

fn reshuffle(rota: Rota, start: Draft, movable: [Int], steps: Size) -> Draft {
  search.improve(
    start,
    steps,
    it => rota.cost(it),
    (it, rng) => alter(rota, edit it, search.pick(movable, edit rng), edit rng),
  )
}

// Hands a supervisor one case, or with it all of its pair's cases that they're free for.
fn alter(rota: Rota, edit draft: Draft, picked: Int, edit rng: Rng) {
  var chosen = copy draft.chosen
  supervisor = search.pick(rota.cases[picked].able, edit rng)
  chosen[picked] = supervisor
  if not rng.chance(chance_to_hand_one_case) {
    for position, case in rota.cases {
      if case.pair == rota.cases[picked].pair and case.is_open_to(supervisor, chosen) {
        chosen[position] = supervisor
      }
    }
  }

  rota.make_way(edit chosen, picked, edit rng)
  rota.redraft(edit draft, chosen)
}
