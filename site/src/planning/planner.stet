// Plans a term. The searches only propose, and Hold and Term decide what may stand, so a mistake in
// a search could make a plan worse but couldn't make it break a rule.
//
// There are two stages, and both build on search.stet.
// - pairing.stet chooses the pairs and their cases. It boils the term down to a Puzzle, searches at
//   random (reseating.stet), and then tries every small move (polishing.stet).
// - supervision.stet then chooses the supervisors. It boils the term down to a Rota, searches at
//   random (there and in refining.stet), and then takes back needless handovers (trimming.stet).
//
// In this folder, a *move* gives a case to another pair, and a *handover* gives it to another
// supervisor. The Hand over cases button is unrelated, and its rule is in rules/takeover.stet.
import ../rules/candidates { Candidates }
import ../rules/clinic { CaseId, Pins }
import ../rules/eligibility { supervisor_qualifies }
import ../rules/holds { Hold }
import ../rules/obstacles { obstacles }
import ../rules/promises {
  allows_nothing_new, awaits_no_answer, keeps_the_choices, newcomers_are_clear, would_keep_rules,
}
import ../rules/term { Choice, Plan, Team, Term }
import ./pairing { choose_pairs }
import ./supervision { choose_supervisors }

// Staffs as many cases as it can and evens out the hours, with few changes to the present teams.
// With `from_scratch`, changes are free, and only a pinned case has to stay staffed.
pub fn rerun(term: Term, steps: Size = 8000, from_scratch: Bool = false) -> Term {
  claim identical(result.clinic, term.clinic) and keeps_the_choices(term.choices, result)
  claim every id, case in result.clinic.cases {
    if obstacles(result, case) returns found { result.teams.has(id) or not found.is_empty() }
  }

  // The harm: a client is left waiting, though one of the pairs and a supervisor could start today.
  claim every id: CaseId {
    every team: Team {
      not (would_keep_rules(result, id, team) and may_be_given(term, id, team, from_scratch))
    }
  }

  // The harm: someone reads a file, and only then turns out to be conflicted on it.
  claim every id, team in result.teams { newcomers_are_clear(term, id, team) }
  claim every id, team in result.teams {
    if from_scratch and term.clinic.cases[id].pins == Pins {} {
      awaits_no_answer(term.clinic, id, team)
    }
  }

  // Even from scratch, the pinned cases start with their teams, so that they stay staffed. Whoever
  // on those teams isn't pinned is then free to move.
  start = if from_scratch { term.pinned_part() } else { term }
  prove every id: CaseId {
    every team: Team {
      newcomers_are_clear(start, id, team) == may_be_given(term, id, team, from_scratch)
    }
  }

  next = settle(
    start,
    propose(start, steps, minds_changes: not from_scratch, choices: term.choices),
  ).with_choices(term.choices)
  prove every id, case in next.clinic.cases {
    if not next.teams.has(id) {
      if obstacles(next, case) returns found { not found.is_empty() }
    }
  } by {
    has_an_obstacle(next, start, id)
  }

  next
}

// Follows as much of the plan as is allowed, and then staffs whatever else can be.
fn settle(start: Term, take plan: Plan) -> Term {
  claim identical(result.clinic, start.clinic)
  claim every id, team in result.teams { newcomers_are_clear(start, id, team) }
  claim every id: CaseId { has_no_taker(result, start, id) }

  plan.teams.retain((id, team) => Hold.on(start, id).allows(team))
  var next = Term.following(start.clinic, plan)
  staff_leftovers(edit next, start)
  next
}

// If nobody may be given an open case, the page lists an obstacle to it.
proof fn has_an_obstacle(term: Term, start: Term, id: CaseId) {
  require identical(term.clinic, start.clinic) and has_no_taker(term, start, id)
  require term.clinic.cases.has(id) and not term.teams.has(id)
  claim if obstacles(term, term.clinic.cases[id]) returns found { not found.is_empty() }

  case = term.clinic.cases[id]
  prove every pair in term.pairs {
    every supervisor, _ in term.clinic.supervisors {
      would_keep_rules(term, id, Team { pair, supervisor })
        == (term.can_take(pair, case) and supervisor_qualifies(term.clinic, supervisor, case))
    }
  }

  prove every team: Team {
    if awaits_no_answer(term.clinic, id, team) { newcomers_are_clear(start, id, team) }
  }
}

// From scratch, everyone is new to a case that has no pins.
spec fn may_be_given(term: Term, id: CaseId, team: Team, from_scratch: Bool) -> Bool {
  if from_scratch and term.clinic.cases.get(id)?.pins == Pins {} {
    awaits_no_answer(term.clinic, id, team)
  } else {
    newcomers_are_clear(term, id, team)
  }
}

spec fn has_no_taker(term: Term, start: Term, id: CaseId) -> Bool {
  every team: Team {
    not (would_keep_rules(term, id, team) and newcomers_are_clear(start, id, team))
  }
}

spec fn adds_only_clear_teams(before: Term, after: Term, start: Term) -> Bool {
  every id, team in after.teams {
    before.teams.get(id) == team or newcomers_are_clear(start, id, team)
  }
}

// The search shouldn't leave anything for this to do, but that isn't proved. `start` says who had
// each case before the search, and so isn't held back from it.
fn staff_leftovers(edit term: Term, start: Term) {
  proved require identical(term.clinic, start.clinic)
  claim identical(term.clinic, old term.clinic) and adds_only_clear_teams(old term, term, start)
  claim every id: CaseId { has_no_taker(term, start, id) }

  open = term.open_cases()
  for at, id in open {
    invariant identical(term.clinic, old term.clinic) and allows_nothing_new(old term, term)
    invariant every done in open[..at] { has_no_taker(term, start, done) }

    offer_to_everyone(edit term, start, id)
  }
}

fn offer_to_everyone(edit term: Term, start: Term, id: CaseId) {
  proved require identical(term.clinic, start.clinic)
  claim identical(term.clinic, old term.clinic) and allows_nothing_new(old term, term)
  claim adds_only_clear_teams(old term, term, start) and has_no_taker(term, start, id)

  case = term.clinic.cases.get(id) else return
  candidates = Candidates.on(start, id)
  prove every team: Team {
    if would_keep_rules(term, id, team) {
      term.can_take(team.pair, case) and supervisor_qualifies(term.clinic, team.supervisor, case)
    }
  }

  pair = candidates.first_pair_in(term) else return
  supervisor = candidates.first_supervisor() else return
  _ = term.staff(id, Team { pair, supervisor })
}

fn propose(
  start: Term,
  steps: Size,
  minds_changes: Bool = true,
  choices: List<Choice> = [],
) -> Plan {
  pairing = choose_pairs(start, steps, minds_changes: minds_changes)
  Plan {
    pairs: pairing.pairs,
    teams: choose_supervisors(start, pairing, choices, steps / 4, minds_changes),
  }
}
