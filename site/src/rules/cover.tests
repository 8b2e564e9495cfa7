import json
import ./drawn { busy_term, with_some_choices }
import ./fixtures { clinic_of, march, matter, student, supervisor, team_of, term_of }

// The slow model goes by README.md's rules for who attends, and reads the records itself. In a
// drawn clinic, a near match is a party's name with "Foods" after it.
fn is_allowed(term: Term, id: CaseId, day: Date, who: SupervisorId) -> Bool {
  person = term.clinic.supervisors[who]
  ties = person.employers.map(it => it.text)
  parties = term.clinic.cases[id].parties.map(it => it.text)
  answered = term.clinic.told_apart.map(((party, _)) => party.text)
  is_in_doubt = parties.any(party => ties.has("{party} Foods") and not answered.has(party))
  not person.days_away.has(day)
    and not parties.any(party => ties.has(party))
    and (who == term.teams[id].supervisor or not is_in_doubt)
}

fn every_attendance(term: Term, day: Date) -> List<Attendance> {
  var found: List<Attendance> = [Map()]
  for id, _ in term.teams {
    if not term.clinic.cases[id].hearings.has(day) { continue }
    for earlier in copy found {
      for who, _ in term.clinic.supervisors {
        if earlier.values().has(who) or not is_allowed(term, id, day, who) { continue }
        var longer = copy earlier
        longer[id] = who
        found.push(longer)
      }
    }
  }

  choices = term.choices.filter(it => it.day == day)
  found.filter(attending => choices.all(it => attending.get(it.case) == it.supervisor))
}

fn drawn_term(seed: Int, has_choices: Bool) -> Term {
  if has_choices { with_some_choices(busy_term(seed), seed) } else { busy_term(seed) }
}

// Returns how many hearings have a supervisor, and how many have their own.
fn score(term: Term, attending: Attendance) -> (Int, Int) {
  (attending.size, attending.count((id, who) => term.teams[id].supervisor == who))
}

test "each day is covered as well as trying every arrangement would cover it" {
  term = drawn_term(each(0..200), each(false, true))
  cover = Cover(term)
  for day in [1, 2, 3, 4].map(march) {
    possible = every_attendance(term, day)
    expect possible.has(cover.on(day))
    expect score(term, cover.on(day)) == possible.map(it => score(term, it)).max()
  }
}

test "every supervisor has a true reason for missing a hearing that has nobody" {
  term = drawn_term(each(0..200), each(false, true))
  cover = Cover(term)
  for (id, day) in cover.gaps(term) {
    for who, person in term.clinic.supervisors {
      excuse = cover.excuse(term, id, day, who)
      expect (excuse == :away) == person.days_away.has(day)
      expect (excuse is :elsewhere(_)) == is_allowed(term, id, day, who)
      if excuse is :elsewhere(other) { expect cover.at(other, day) == who }
    }
  }
}

test "ties go the same way after a reload, and after an edit that changes nothing" (
  seed: u32,
  has_choices: Bool,
) {
  term = drawn_term(seed, has_choices)
  expect Cover(json.decode<Term>(json.encode(term))) == Cover(term)
  expect Cover(term.with_records(term.clinic)) == Cover(term)
}

test "a case's own supervisor attends despite an unanswered near match, but no stand-in does" {
  supervisors = [
    supervisor("Ruth", worked: ["Acme Foods"], away: [2]),
    supervisor("Sam", worked: ["Acme Foods"]),
  ]
  cases = [matter("Kite", parties: ["Acme"], heard: [1, 2])]
  term = term_of(clinic_of([student("Ana"), student("Ben")], supervisors, cases), [team_of(0, 1)])
  cover = Cover(term)
  expect cover.at(CaseId(0), march(1)) == SupervisorId(0)
  expect cover.gaps(term) == [(CaseId(0), march(2))]
  expect cover.excuse(term, CaseId(0), march(2), SupervisorId(1)) == :unanswered
}

test "just those who are allowed, and aren't chosen elsewhere that day, can be chosen" {
  term = drawn_term(each(0..100), true)
  for (id, day) in staffed_hearings(term) {
    elsewhere = term.choices.filter(it => it.day == day and it.case != id).map(it => it.supervisor)
    for who, _ in term.clinic.supervisors {
      is_offered = is_allowed(term, id, day, who) and not elsewhere.has(who)
      expect term.choosable(id, day).has(who) == is_offered
      next = term.choosing(id, day, who)
      expect if is_offered { Cover(next).at(id, day) == who } else { next == term }
    }
  }
}
