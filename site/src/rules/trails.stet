// Follows each conflict of interest outward through the teams, to see how near it gets to its case.
import ./clinic { CaseId, StudentId }
import ./cover { Cover }
import ./names { Name }
import ./people { Person, PersonId }
import ./promises { is_conflicted_on, shares_work_with_team, works_on }
import ./term { Term }

// A conflicted person and their partner are never on the case. But they may share other cases with
// someone who is, and those are `shared_cases`. If there are any, the conflict needs a screen.
// `go_betweens` are those on its team who work on any of them. A stand-in counts as one of a team.
pub data Trail {
  case: CaseId,
  person: Person,
  parties: List<Name>,
  partner: StudentId?,
  shared_cases: List<CaseId>,
  go_betweens: List<PersonId>,
}

pub fn Trail.needs_screen(self) -> Bool { not @shared_cases.is_empty() }

// Returns a trail for each person and each case that they're conflicted on, the nearest first.
pub fn follow_all(term: Term, cover: Cover) -> List<Trail> {
  // The harm: a conflicted person works with someone who is on the case, and nobody is told.
  claim every person: PersonId {
    every id, _ in term.teams {
      every shared, _ in term.teams {
        if is_conflicted_on(term.clinic, person, id)
            and shares_work_with_team(term, cover, person, id, shared) {
          any trail in result {
            trail.case == id
              and trail.person.id == person
              and trail.shared_cases.has(shared)
              and trail.needs_screen()
          }
        }
      }
    }
  }

  // Every conflict is listed, even one that needs no screen.
  claim every person: PersonId {
    every id, _ in term.clinic.cases {
      if is_conflicted_on(term.clinic, person, id) {
        any trail in result { trail.case == id and trail.person.id == person }
      }
    }
  }

  // No conflict or screen is invented.
  claim every trail in result { is_true_trail(term, cover, trail) }

  everyone = people.everyone(term.clinic)
  staff = whole_staff(term, cover)
  var found = List<Trail>()
  for id, _ in term.clinic.cases {
    invariant every trail in found { is_true_trail(term, cover, trail) }
    invariant every done, _ in term.clinic.cases {
      every person: PersonId {
        if not _rest.has(done) and is_conflicted_on(term.clinic, person, done) {
          any trail in found { trail.case == done and trail.person.id == person }
        }
      }
    }

    found.extend(trails_of_case(term, cover, staff, everyone, id))
  }

  found.sorted_by(trail => not trail.needs_screen())
}

spec fn is_true_trail(term: Term, cover: Cover, trail: Trail) -> Bool {
  person = trail.person.id
  has_right_cases = every shared: CaseId {
    trail.shared_cases.has(shared) == shares_work_with_team(term, cover, person, trail.case, shared)
  }

  has_right_partner = every other: StudentId {
    (trail.partner == other) == promises.are_partners(term, person, other)
  }

  is_conflicted_on(term.clinic, person, trail.case) and has_right_cases and has_right_partner
}

fn trails_of_case(
  term: Term,
  cover: Cover,
  staff: Staff,
  everyone: [Person],
  id: CaseId,
) -> List<Trail> {
  proved require is_whole_staff(term, cover, staff)
  proved require every person in everyone {
    promises.employers_of(term.clinic, person.id) == person.employers
  }

  proved require every person: PersonId {
    if promises.employers_of(term.clinic, person) is not none {
      any it in everyone { it.id == person }
    }
  }

  claim every trail in result { is_true_trail(term, cover, trail) }
  claim every person: PersonId {
    if is_conflicted_on(term.clinic, person, id) {
      any trail in result { trail.case == id and trail.person.id == person }
    }
  }

  case = term.clinic.cases[id]
  var found = List<Trail>()
  for at, person in everyone {
    invariant every done in everyone[..at] {
      if is_conflicted_on(term.clinic, done.id, id) {
        any trail in found { trail.case == id and trail.person.id == done.id }
      }
    }

    parties = case.parties.filter(party => party.is_among(person.employers))
    prove parties.is_empty() == not is_conflicted_on(term.clinic, person.id, id)
    if parties.is_empty() { continue }
    shared_cases = cases_shared_with_team(staff, person.id, id)
    prove every shared: CaseId {
      shared_cases.has(shared) == shares_work_with_team(term, cover, person.id, id, shared)
    }

    found.push(Trail {
      case: id,
      person,
      parties,
      partner: partner_of(term, person.id),
      shared_cases,
      go_betweens: staff[id].filter(it => shared_cases.any(shared => staff[shared].has(it))),
    })
  }

  found
}

pub fn partner_of(term: Term, person: PersonId) -> StudentId? {
  claim every other: StudentId {
    (result == other) == promises.are_partners(term, person, other)
  }

  :student(id) = person else return none
  term.pair_of(id)?.other_than(id)
}

// Everyone who works on each case, stand-ins included.
type Staff = Map<CaseId, List<PersonId>>

spec fn is_whole_staff(term: Term, cover: Cover, staff: Staff) -> Bool {
  every id: CaseId {
    staff.has(id) == term.clinic.cases.has(id) and every person: PersonId {
      (staff.has(id) and staff[id].has(person)) == works_on(term, cover, person, id)
    }
  }
}

fn whole_staff(term: Term, cover: Cover) -> Staff {
  claim is_whole_staff(term, cover, result)

  var staff: Staff = Map()
  for id, _ in term.clinic.cases {
    invariant every it: CaseId {
      staff.has(it) == (term.clinic.cases.has(it) and not _rest.has(it))
    }

    invariant every it, members in staff {
      every person: PersonId { members.has(person) == works_on(term, cover, person, it) }
    }

    staff[id] = staff_of(term, cover, id)
  }

  staff
}

fn staff_of(term: Term, cover: Cover, id: CaseId) -> List<PersonId> {
  claim every person: PersonId { result.has(person) == works_on(term, cover, person, id) }

  team = term.teams.get(id) else return []
  var found: List<PersonId> = [
    :student(team.pair.first),
    :student(team.pair.second),
    :supervisor(team.supervisor),
  ]
  for day in term.clinic.cases[id].hearings {
    if cover.at(id, day) is some(who) and not found.has(:supervisor(who)) {
      found.push(:supervisor(who))
    }
  }

  found
}

fn cases_shared_with_team(staff: Staff, person: PersonId, case: CaseId) -> List<CaseId> {
  require staff.has(case)
  claim every shared: CaseId {
    result.has(shared)
      == (staff.has(shared)
        and staff[shared].has(person)
        and any it: PersonId { staff[case].has(it) and staff[shared].has(it) })
  }

  staff.keys().filter(id => staff[id].has(person) and staff[id].any(it => staff[case].has(it)))
}
