// Plans a term. The searches only propose, and Term decides what may stand, so a mistake in this
// folder could make a plan worse but couldn't make it break a rule.
import ../rules/clinic { CaseId, Pins }
import ../rules/eligibility { supervisor_qualifies }
import ../rules/obstacles { obstacles }
import ../rules/promises { allows_nothing_new, awaits_no_answer, newcomers_are_clear, would_keep_rules }
import ../rules/term { Plan, Team, Term }
import ./seating { choose_pairs }
import ./supervision { choose_supervisors }

// Staffs as many cases as it can and evens out the hours, with few changes to the present teams.
// With `from_scratch`, changes are free, and only a pinned case has to stay staffed.
pub fn rerun(term: Term, steps: Size = 8000, from_scratch: Bool = false) -> Term {
  claim identical(result.clinic, term.clinic)
  claim every id, case in result.clinic.cases {
    if obstacles(result, case) returns found { result.teams.has(id) or not found.is_empty() }
  }

  // The harm: a client is left waiting, though one of the pairs and a supervisor could start today.
  claim every id: CaseId {
    every team: Team { not would_keep_rules(result, id, team) }
  }

  // The harm: someone reads a file, and only then turns out to be conflicted on it.
  claim every id, team in result.teams { newcomers_are_clear(term, id, team) }
  claim every id, team in result.teams {
    if from_scratch and term.clinic.cases[id].pins == Pins {} {
      awaits_no_answer(term.clinic, id, team)
    }
  }

  var next = Term.following(term.clinic, propose(term, steps, from_scratch))
  staff_leftovers(edit next)
  prove every id, case in next.clinic.cases {
    every pair in next.pairs {
      every supervisor, _ in next.clinic.supervisors {
        would_keep_rules(next, id, Team { pair, supervisor })
          == (not next.teams.has(id)
            and next.can_take(pair, case)
            and supervisor_qualifies(next.clinic, supervisor, case))
      }
    }
  }

  next
}

// The search shouldn't leave anything for this to do, but that isn't proved.
fn staff_leftovers(edit term: Term) {
  claim identical(term.clinic, old term.clinic)
  claim every id: CaseId {
    every team: Team { not would_keep_rules(term, id, team) }
  }

  open = term.open_cases()
  for at, id in open {
    invariant identical(term.clinic, old term.clinic) and allows_nothing_new(old term, term)
    invariant every done in open[..at] {
      every team: Team { not would_keep_rules(term, done, team) }
    }

    offer_to_everyone(edit term, id)
  }
}

fn offer_to_everyone(edit term: Term, id: CaseId) {
  claim identical(term.clinic, old term.clinic) and allows_nothing_new(old term, term)
  claim every team: Team { not would_keep_rules(term, id, team) }

  case = term.clinic.cases.get(id) else return
  pair = term.pairs.first_where(it => term.can_take(it, case)) else return
  supervisor = term.clinic.supervisors.keys()
      .first_where(it => supervisor_qualifies(term.clinic, it, case))
    else return
  _ = term.staff(id, Team { pair, supervisor })
}

// Even from scratch, the pinned cases start with their teams, so that they stay staffed. Whoever on
// those teams isn't pinned is then free to move.
fn propose(term: Term, steps: Size, from_scratch: Bool = false) -> Plan {
  start = if from_scratch { term.pinned_part() } else { term }
  pairing = choose_pairs(start, steps, minds_changes: not from_scratch)
  supervised = if from_scratch { Term(term.clinic) } else { term }
  Plan { pairs: pairing.pairs, teams: choose_supervisors(supervised, pairing, steps / 4) }
}
