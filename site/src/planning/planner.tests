import random
import ../rules/clinic { CaseId, Clinic, Pair, Pins, StudentId }
import ../rules/drawn { crowded_clinic, doubtful_clinic, haphazard_term, pinned_clinic, some_of }
import ../rules/fixtures {
  clinic_of, firm, four_students, matter, open_names, student, supervisor, team_of, term_of,
}
import ../rules/obstacles { obstacles }
import ../rules/term { Team }
import ./measures { differences, pair_hours }

fn supervisors_in(term: Term) -> List<Int> {
  term.clinic.cases.keys().map(id => Int(term.teams[id].supervisor))
}

test "supervisors share the hours, around their conflicts and pins" {
  supervisors = [supervisor("Ruth", worked: ["Acme"]), supervisor("Sam"), supervisor("Tom")]
  cases = [matter("Wren", pinned_supervisor: 2), matter("Lark"), matter("Kite")]
  var records = clinic_of([student("Ana"), student("Ben")], supervisors, cases)
  chosen = supervisors_in(rerun(Term(records), steps: 400))
  expect chosen[0] == 2 and chosen.sorted() == [0, 1, 2]

  records.cases[CaseId(1)] = matter("Lark", parties: ["Acme"], pinned_supervisor: 0)
  expect open_names(rerun(Term(records), steps: 400)) == ["Lark"]
}

test "a conflicted student is moved away from the supervisor of that case" {
  students = [student("Ana", worked: ["Acme"]), student("Ben"), student("Cy"), student("Di")]
  cases = [
    matter("Wren", parties: ["Acme"], pinned_supervisor: 0),
    matter("Lark", pinned: [0, 1]),
    matter("Kite", hours: 20, pinned: [2, 3], pinned_supervisor: 1),
  ]

  records = clinic_of(students, [supervisor("Ruth"), supervisor("Sam")], cases)
  evenly_shared = term_of(records, [team_of(2, 3), team_of(0, 1), team_of(2, 3, under: 1)])
  expect supervisors_in(rerun(evenly_shared, steps: 400)) == [0, 1, 1]
}

// The slow model tries every way to pair the students, and every way to hand out the cases.
fn every_pairing(students: [StudentId]) -> List<List<Pair>> {
  if students.size < 2 { return [[]] }
  var found = if students.size % 2 == 1 { every_pairing(students[1..]) } else { [] }
  for partner in students[1..] {
    for rest in every_pairing(students[1..].filter(other => other != partner)) {
      found.push(rest + [Pair.between(students[0], partner)])
    }
  }

  found
}

// Returns how many cases are open, and how far apart the pairs' hours are.
fn score(term: Term) -> (Int, Int) {
  hours = term.pairs.map(
    pair => term.teams
      .map((id, team) => if team.pair == pair { Int(term.clinic.cases[id].hours) } else { 0 })
      .sum()
  )
  (term.open_cases().size, differences(hours).ceil_div(2 * hours.size))
}

fn best_score(term: Term, cases: [CaseId]) -> (Int, Int) {
  id = cases.first() else return score(term)
  var best = best_score(term, cases[1..])
  for pair in term.pairs {
    var next = copy term
    if term.clinic.supervisors.any((supervisor, _) => next.staff(id, Team { pair, supervisor })) {
      best = min(best, best_score(next, cases[1..]))
    }
  }

  best
}

test "a small clinic gets as good a plan as trying every one would give" {
  records = crowded_clinic(each(0..60))
  best = every_pairing(records.students.keys())
    .filter(pairs => records.pinned_pairs.all(pinned => pairs.has(pinned)))
    .map(pairs => best_score(Term.following(records, Plan { pairs }), records.cases.keys()))
    .min()

  expect score(rerun(Term(records), steps: 1000)) == best
}

test "the rules accept all that's proposed, and each case that's left open has an obstacle" (
  seed: u32,
  has_pins: Bool,
) {
  records = if has_pins { pinned_clinic(seed) } else { crowded_clinic(seed) }
  plan = propose(Term(records), 20)
  term = Term.following(records, plan)
  expect term.pairs == plan.pairs and term.teams == plan.teams
  expect term.pairs.size == records.students.size / 2
  expect records.pinned_pairs.all(pinned => term.pairs.has(pinned))
  expect term.open_cases().all(id => not obstacles(term, records.cases[id]).is_empty())
}

test "a case that the search passed over is staffed if anyone can take it" {
  students = [student("Ana", worked: ["Acme"]), student("Ben"), student("Cy"), student("Di")]
  supervisors = [supervisor("Ruth", worked: ["Acme"]), supervisor("Sam")]
  cases = [matter("Wren", needs: ["Thai"]), matter("Lark", parties: ["Acme"])]
  var term = term_of(clinic_of(students, supervisors, cases), [])
  staff_leftovers(edit term, Term(term.clinic))
  expect open_names(term) == ["Wren"] and term.teams.values() == [team_of(2, 3, under: 1)]
}

// Counts the open cases in README's order of importance: pinned ones that had a team, all pinned
// ones, any that had a team, and then all of them.
fn open_by_priority(before: Term, after: Term) -> (Int, Int, Int, Int) {
  open = after.open_cases()
  pinned = open.filter(id => after.clinic.cases[id].pins != Pins {})
  (
    pinned.count(id => before.teams.has(id)),
    pinned.size,
    open.count(id => before.teams.has(id)),
    open.size,
  )
}

fn fewest_open_by_priority(before: Term, term: Term, cases: [CaseId]) -> (Int, Int, Int, Int) {
  id = cases.first() else return open_by_priority(before, term)
  var least = fewest_open_by_priority(before, term, cases[1..])
  for pair in term.pairs {
    var next = copy term
    if term.clinic.supervisors.any((supervisor, _) => next.staff(id, Team { pair, supervisor })) {
      least = min(least, fewest_open_by_priority(before, next, cases[1..]))
    }
  }

  least
}

test "pinned cases come first, then staffed ones, as well as trying every plan could manage" {
  set_time_limit(120s)
  seed = each(0..300)
  records = pinned_clinic(seed)
  before = if seed % 3 == 0 { Term(records) } else { haphazard_term(records, seed) }
  least = every_pairing(records.students.keys())
    .map(pairs => Term.following(records, Plan { pairs }))
    .map(paired => fewest_open_by_priority(before, paired, records.cases.keys()))
    .min()

  expect open_by_priority(before, rerun(before, steps: 200)) == least
}

test "however short the search, a rerun takes no pinned case from its team" (
  seed: u32,
  is_from_scratch: Bool,
) {
  planned = haphazard_term(pinned_clinic(seed), seed)
  after = rerun(planned, steps: 10, from_scratch: is_from_scratch)
  for id, team in planned.teams {
    pins = planned.clinic.cases[id].pins
    if pins.students.size == 2 { expect after.teams.get(id)?.pair == team.pair }
    if pins != Pins {} { expect after.teams.has(id) }
  }
}

test "a near match opens no staffed case in a rerun, and no pinned one from scratch" {
  (seed, is_from_scratch) = (each(0..100), each(false, true))
  before = haphazard_term(doubtful_clinic(seed), seed)
  after = rerun(before, steps: 10, from_scratch: is_from_scratch)
  has_waiting_pins = before.open_cases().any(id => before.clinic.cases[id].pins != Pins {})
  for id, _ in before.teams {
    is_pinned = before.clinic.cases[id].pins != Pins {}
    if is_pinned or not (is_from_scratch or has_waiting_pins) { expect after.teams.has(id) }
  }
}

test "the search proposes nobody who is held back" (seed: u32) {
  start = haphazard_term(doubtful_clinic(seed), seed)
  expect propose(start, 20).teams.all((id, team) => Hold.on(start, id).allows(team))
}

test "a case may be moved away from a team that has a near match with it" {
  students = [student("Ana", worked: ["Acme Foods"]), student("Ben"), student("Cy"), student("Di")]
  cases = [matter("Wren", parties: ["Acme"]), matter("Lark", pinned: [0, 1])]
  before = term_of(clinic_of(students, [supervisor("Ruth")], cases), [team_of(0, 1), team_of(0, 1)])
  expect rerun(before, steps: 200).teams[CaseId(0)] == team_of(2, 3)
}

test "from scratch, a team with a near match keeps its case only if that has a pin" {
  (ana, ruth) = each(("Acme Foods", "Bolt"), ("Bolt", "Acme Foods"))
  students = [student("Ana", worked: [ana]), student("Ben")]
  cases = [
    matter("Wren", parties: ["Acme"]),
    matter("Lark", parties: ["Acme"], pinned: [1]),
    matter("Kite", parties: ["Acme"], pinned_supervisor: 0),
  ]

  records = clinic_of(students, [supervisor("Ruth", worked: [ruth])], cases)
  before = term_of(records, cases.map(_ => team_of(0, 1)))
  expect open_names(rerun(before, steps: 20)) == []
  expect open_names(rerun(before, steps: 20, from_scratch: true)) == ["Wren"]
}

test "planning from scratch still moves the students on a case whose supervisor is pinned" {
  students = four_students()
  cases = [42, 42, 40, 40].map(hours => matter("Wren", hours: hours, pinned_supervisor: 0))
  teams = [team_of(0, 1), team_of(0, 1), team_of(2, 3), team_of(2, 3)]
  before = term_of(clinic_of(students, [supervisor("Ruth")], cases), teams)
  after = rerun(before, steps: 200, from_scratch: true)
  expect pair_hours(after) == [82, 82]
}

// A clinic that's built around a hidden answer: student n and student n + 20 can take the five
// cases whose ids leave n when divided by 20, and those come to 200 hours.
fn large_clinic() -> Clinic {
  var rng = random.new(7)
  students = List.filled_by(
    40,
    n => student("Student {n}", worked: [firm(n)], speaks: ["Language{n % 13}"], exams: [
      1 + n % 7,
      8 + n % 3,
    ]),
  )
  supervisors = List.filled_by(6, n => supervisor("Supervisor {n}", worked: [firm(n)]))
  cases = List.filled_by(100, id => {
    n = id % 20
    matter(
      "Case {id}",
      hours: [10 + n, 70 - n, 20 + 2 * n, 60 - 2 * n, 40][id / 20],
      parties: [firm(n + 1 + rng.below(19))],
      needs: some_of(["Language{n % 13}", "Language{(n + 20) % 13}"], 0.4, edit rng),
      heard: [1 + id / 20, 6 + id / 20],
    )
  })

  clinic_of(students, supervisors, cases)
}

test "a large clinic is staffed in full, with hours that are close to even" {
  set_time_limit(120s)
  term = rerun(Term(large_clinic()))
  expect term.open_cases() == []
  expect pair_hours(term).filter(total => not 180 <= total <= 220) == []
}

test "a new case disturbs no team, and a rerun for it leaves no staffed case open" (seed: u32) {
  records = crowded_clinic(seed)
  var earlier = copy records
  earlier.remove_case(CaseId(0))
  planned = rerun(Term(earlier), steps: 20)
  arrived = planned.with_records(records)
  expect arrived.pairs == planned.pairs and arrived.teams == planned.teams

  replanned = rerun(arrived, steps: 20)
  expect planned.teams.all((id, _) => replanned.teams.has(id))
}

test "a pair is moved away from a supervisor who is conflicted on one of its cases" {
  supervisors = [supervisor("Ruth"), supervisor("Sam", worked: ["Acme"])]
  cases = [matter("Wren", parties: ["Acme"]), matter("Lark")]
  records = clinic_of([student("Ana"), student("Ben")], supervisors, cases)
  evenly_shared = term_of(records, [team_of(0, 1), team_of(0, 1, under: 1)])
  expect supervisors_in(rerun(evenly_shared, steps: 400)) == [0, 0]
}
