// Whatever gives out a case is compared here with the questions that the page shows.
import ../planning/placing
import ../planning/planner
import ./clinic { CaseId, Pins }
import ./cover { Cover }
import ./drawn { doubtful_clinic, haphazard_term }
import ./eligibility { supervisor_qualifies }
import ./lookalikes
import ./people { PersonId }
import ./term { Term }

fn people_on(term: Term, id: CaseId) -> List<PersonId> {
  team = term.teams.get(id) else return []
  [:student(team.pair.first), :student(team.pair.second), :supervisor(team.supervisor)]
}

// Returns the cases that someone has joined while they, or their partner, were being asked about.
fn given_too_soon(before: Term, after: Term) -> List<CaseId> {
  lookalikes.undecided(before.clinic)
    .filter(doubt => {
      team = people_on(after, doubt.case)
      affected = team.filter(it => (it is :student(_)) == (doubt.person.id is :student(_)))
      team.has(doubt.person.id) and affected.any(it => not people_on(before, doubt.case).has(it))
    })
    .map(doubt => doubt.case)
}

test "the planner gives nobody a case while the page is asking about them or their partner" {
  (seed, is_from_scratch) = (each(0..100), each(false, true))
  records = doubtful_clinic(seed)
  before = if seed % 3 == 0 { Term(records) } else { haphazard_term(records, seed) }
  after = planner.rerun(before, steps: 40, from_scratch: is_from_scratch)
  expect given_too_soon(before, after) == []
  if is_from_scratch {
    expect given_too_soon(Term(records), after).all(id => records.cases[id].pins != Pins {})
  }
}

test "nor can the director give it to them" {
  seed = each(0..100)
  before = haphazard_term(doubtful_clinic(seed), seed)
  for id, _ in before.clinic.cases {
    for pair in before.pairs {
      if placing.give(before, Cover(before), id, pair) is some(after) {
        expect given_too_soon(before, after) == []
      }
    }
  }
}

test "a case can be given to any pair that the rules allow and the page isn't asking about" {
  seed = each(0..100)
  term = haphazard_term(doubtful_clinic(seed), seed)
  for id, case in term.clinic.cases {
    asked = lookalikes.undecided(term.clinic).filter(it => it.case == id).map(it => it.person.id)
    has_supervisor = term.teams.has(id)
      or term.clinic.supervisors.any(
        (it, _) => supervisor_qualifies(term.clinic, it, case) and not asked.has(:supervisor(it))
      )
    for pair in term.pairs.filter(it => term.teams.get(id)?.pair != it) {
      is_clear = not pair.members().any(it => asked.has(:student(it)))
      expect (placing.give(term, Cover(term), id, pair) is not none)
        == (term.can_take(pair, case) and is_clear and has_supervisor)
    }
  }
}
