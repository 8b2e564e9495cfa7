// Follows each conflict of interest outward through the teams, to see how near it gets to its case.
import ./clinic { CaseId, StudentId }
import ./names { Name }
import ./people { Person, PersonId }
import ./term { Term }
import ./workload

// A conflicted person and their partner are never on the case. But they may share other cases with
// someone who is, and those are `shared_cases`. If there are any, the conflict needs a screen.
pub data Trail {
  case: CaseId,
  person: Person,
  parties: List<Name>,
  partner: StudentId?,
  shared_cases: List<CaseId>,
}

pub fn Trail.needs_screen(self) -> Bool { not @shared_cases.is_empty() }

// Returns a trail for each person and each case that they're conflicted on, the nearest first.
pub fn follow_all(term: Term) -> List<Trail> {
  everyone = people.everyone(term.clinic)
  var found = List<Trail>()
  for id, case in term.clinic.cases {
    for person in everyone {
      parties = case.parties.filter(party => party.is_among(person.employers))
      if parties.is_empty() { continue }
      shared_cases = cases_shared_with_team(term, person.id, id)
      found.push(Trail {
        case: id,
        person,
        parties,
        partner: partner_of(term, person.id),
        shared_cases,
      })
    }
  }

  found.sorted_by(trail => not trail.needs_screen())
}

pub fn partner_of(term: Term, person: PersonId) -> StudentId? {
  :student(id) = person else return none
  term.pair_of(id)?.other_than(id)
}

fn cases_shared_with_team(term: Term, person: PersonId, case: CaseId) -> List<CaseId> {
  team = term.teams.get(case) else return []
  (pair, supervisor) = match person {
    :student(id) => (term.pair_of(id) else return [], team.supervisor)
    :supervisor(id) => (team.pair, id)
  }

  workload.of_pair(term, pair).cases.filter(other => term.teams[other].supervisor == supervisor)
}
