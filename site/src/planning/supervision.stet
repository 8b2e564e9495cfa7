// Chooses a supervisor for each case that has a pair.
import random { Rng }
import ../rules/clinic { CaseId, Clinic, Pair }
import ../rules/eligibility { fit_for, is_conflicted, supervisor_qualifies }
import ../rules/holds { Hold }
import ../rules/term { Choice, Team, Term }
import ./court_days { CourtDay, Outcome }
import ./search
import ./seating { Pairing }

// A case that needs a supervisor. Here a pair or a supervisor is known by its position. `away`
// are the supervisors who are away on one of its days, and `rivals` the other duties heard on one.
type Duty {
  hours: Int,
  pair: Int,
  able: List<Int>,
  held_by: Int?,
  away: List<Int>,
  rivals: List<Int>,
  conflicted_pairs: List<Int>,
  conflicted_supervisors: List<Int>,
}

type Rota { duties: List<Duty>, days: List<CourtDay>, pair_count: Size, supervisor_count: Size }

// A supervisor for each duty, and what that comes to on each day.
type Draft { chosen: List<Int>, outcomes: List<Outcome> }

// Each field matters more than all those after it.
type Cost { unsupervised: Int, stand_ins: Int, unevenness_and_faults: Int }

Cost is Ordered

pub fn choose_supervisors(
  term: Term,
  pairing: Pairing,
  choices: [Choice],
  steps: Size,
  minds_changes: Bool,
) -> Map<CaseId, Team> {
  var teams = Map<CaseId, Team>()
  if pairing.holders.is_empty() { return teams }

  lasting = choices.filter(choice => pairing.holders.has(choice.case) and can_last(term, choice))
  rota = Rota {
    duties: pairing.holders.map((id, _) => duty_for(term, pairing, lasting, id, minds_changes)),
    days: court_days.of_cases(term.clinic, pairing.holders.keys(), lasting),
    pair_count: pairing.pairs.size,
    supervisor_count: term.clinic.supervisors.size,
  }

  first = rota.duties.map(duty => duty.held_by else duty.able[0])
  start = Draft {
    chosen: first,
    outcomes: rota.days.map(day => day.outcome(first, rota.supervisor_count)),
  }

  best =
    search.improve(start, steps, it => rota.cost(it), (it, rng) => rota.alter(edit it, edit rng))
  for position, id in pairing.holders.keys() {
    teams[id] = Team {
      pair: pairing.holders[id],
      supervisor: term.clinic.supervisors.key_at(best.chosen[position]),
    }
  }

  teams
}

// Someone with an unanswered near match can only attend as the case's own supervisor.
fn needs_own(clinic: Clinic, choice: Choice) -> Bool {
  fit_for(clinic, choice.supervisor, clinic.cases[choice.case], choice.day) == :if_own
}

// From scratch, such a supervisor may no longer have the case, and can't be given it again.
fn can_last(term: Term, choice: Choice) -> Bool {
  not needs_own(term.clinic, choice) or term.teams.get(choice.case)?.supervisor == choice.supervisor
}

fn duty_for(
  term: Term,
  pairing: Pairing,
  choices: [Choice],
  id: CaseId,
  minds_changes: Bool,
) -> Duty {
  clinic = term.clinic
  case = clinic.cases[id]
  hold = Hold.on(term, id)
  kept = choices.first_where(choice => choice.case == id and needs_own(clinic, choice))?.supervisor
  Duty {
    hours: case.hours,
    pair: pairing.pairs.find(pairing.holders[id]) else panic("a case is held by one of the pairs"),
    able: positions_where(
      clinic.supervisors.keys(),
      it => supervisor_qualifies(clinic, it, case)
        and hold.allows_supervisor(it)
        and (kept else it) == it,
    ),
    held_by: if minds_changes and term.teams.get(id) is some(team) {
      clinic.supervisors.position(team.supervisor)
    } else {
      none
    },
    away: positions_where(
      clinic.supervisors.values(),
      it => it.days_away.any(day => case.hearings.has(day)),
    ),
    rivals: positions_where(
      pairing.holders.keys(),
      other => other != id and clinic.cases[other].hearings.any(day => case.hearings.has(day)),
    ),
    conflicted_pairs: positions_where(
      pairing.pairs,
      pair => pair.members().any(it => is_conflicted(clinic.students[it].employers, case)),
    ),
    conflicted_supervisors: positions_where(
      clinic.supervisors.values(),
      it => is_conflicted(it.employers, case),
    ),
  }
}

fn positions_where<T>(items: [T], is_wanted: fn(T) -> Bool) -> List<Int> {
  List.filled_by(items.size, position => position).filter(position => is_wanted(items[position]))
}

// Hands a supervisor one case, or with it all of its pair's cases that they're free for.
fn Rota.alter(self, edit draft: Draft, edit rng: Rng) {
  before = copy draft.chosen
  picked = rng.below(@duties.size)
  supervisor = search.pick(@duties[picked].able, edit rng)
  draft.chosen[picked] = supervisor
  if not rng.chance(0.5) {
    for position, duty in @duties {
      if duty.pair == @duties[picked].pair and duty.is_open_to(supervisor, draft.chosen) {
        draft.chosen[position] = supervisor
      }
    }
  }

  @make_way(edit draft.chosen, picked, edit rng)
  for at, day in @days {
    if day.duties.any(duty => draft.chosen[duty] != before[duty]) {
      draft.outcomes[at] = day.outcome(draft.chosen, @supervisor_count)
    }
  }
}

// Whether a supervisor could have the case, and is free on all of its days.
fn Duty.is_open_to(self, supervisor: Int, chosen: [Int]) -> Bool {
  @able.has(supervisor)
    and not @away.has(supervisor)
    and @rivals.all(rival => chosen[rival] != supervisor)
}

// Hands on the other cases that a case's supervisor has on its days, where someone is free for
// them. Otherwise most changes would need a stand-in, and be thrown away.
fn Rota.make_way(self, edit chosen: List<Int>, picked: Int, edit rng: Rng) {
  for rival in @duties[picked].rivals {
    if chosen[rival] != chosen[picked] { continue }
    free = @duties[rival].able.filter(it => @duties[rival].is_open_to(it, chosen))
    if rng.choice(free) is some(other) { chosen[rival] = other }
  }
}

// Weighs uneven hours against three faults. The worst is a team that shares other work with
// someone who's conflicted on its case, then a change of supervisor, and then a pair that has to
// report to one more supervisor.
fn Rota.cost(self, draft: Draft) -> Cost {
  var hours = List.filled(@supervisor_count, 0)
  var reports_to = List.filled(@pair_count, List<Int>())
  var faults = 16 * @screens(draft)
  for position, duty in @duties {
    supervisor = draft.chosen[position]
    hours[supervisor] += duty.hours
    if not reports_to[duty.pair].has(supervisor) { reports_to[duty.pair].push(supervisor) }
    if duty.held_by is some(holder) and holder != supervisor { faults += 2 }
  }

  faults += reports_to.sum(supervisors => supervisors.size)
  typical_hours = hours.sum() / @duties.size
  Cost {
    unsupervised: draft.outcomes.sum(outcome => outcome.unsupervised),
    stand_ins: draft.outcomes.sum(outcome => outcome.stand_ins.size),
    unevenness_and_faults: search.unevenness(hours)
      + faults * (1 + typical_hours * typical_hours / 4),
  }
}

// Counts the conflicts that need an ethical screen. A stand-in is one of a case's team here.
fn Rota.screens(self, draft: Draft) -> Int {
  var teams: List<List<Int>> = draft.chosen.map(supervisor => [supervisor])
  for outcome in draft.outcomes {
    for (duty, supervisor) in outcome.stand_ins { teams[duty].push(supervisor) }
  }

  // Each has a column for each supervisor, and says whether the two share a case.
  var pair_meets = List.filled(@pair_count, List.filled(@supervisor_count, false))
  var supervisor_meets = List.filled(@supervisor_count, List.filled(@supervisor_count, false))
  for position, team in teams {
    for supervisor in team {
      pair_meets[@duties[position].pair][supervisor] = true
      for other in team { supervisor_meets[other][supervisor] = true }
    }
  }

  var found = 0
  for position, duty in @duties {
    team = teams[position]
    found += duty.conflicted_pairs.count(pair => team.any(it => pair_meets[pair][it]))
    found += duty.conflicted_supervisors.count(
      other => pair_meets[duty.pair][other] or team.any(it => supervisor_meets[other][it])
    )
  }

  found
}
