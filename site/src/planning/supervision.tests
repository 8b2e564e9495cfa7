import random
import ../rules/clinic { SupervisorId }
import ../rules/cover { Cover, staffed_hearings }
import ../rules/drawn { busy_clinic, busy_term, haphazard_term, some_of, with_some_choices }
import ../rules/fixtures {
  clinic_of, four_students, march, matter, student, supervisor, team_of, term_of,
}
import ../rules/holds { Hold }
import ../rules/names { Name }
import ../rules/term { Plan }
import ../rules/trails
import ./measures { gaps_and_stand_ins, screens_in, supervisor_hours }
import ./planner { rerun }
import ./samples { full_calendar }

// The slow model tries every supervisor who may have each case, and keeps every choice.
fn fewest_gaps_and_stand_ins(term: Term, teams: Map<CaseId, Team>, ids: [CaseId]) -> (Int, Int)? {
  if ids.is_empty() {
    next = Term.following(term.clinic, Plan { pairs: term.pairs, teams }).with_choices(term.choices)
    is_whole = next.teams.size == teams.size and next.choices == term.choices
    return if is_whole { gaps_and_stand_ins(next) } else { none }
  }

  found = term.clinic.supervisors.keys().filter_map(who => {
    if not Hold.on(term, ids[0]).allows_supervisor(who) { return none }
    var others = copy teams
    others[ids[0]].supervisor = who
    fewest_gaps_and_stand_ins(term, others, ids[1..])
  })

  found.min()
}

test "a run needs as few stand-ins as trying every supervisor would, and keeps each choice" {
  set_time_limit(120s)
  seed = each(0..60)
  before = if seed % 2 == 0 { busy_term(seed) } else { with_some_choices(busy_term(seed), seed) }
  after = rerun(before, steps: 1000)
  expect after.choices == before.choices
  expect gaps_and_stand_ins(after)
    == fewest_gaps_and_stand_ins(after, after.teams, after.teams.keys())
}

test "however short the search, a rerun ends no choice" (seed: u32) {
  before = with_some_choices(busy_term(seed), seed)
  expect rerun(before, steps: 10).choices == before.choices
}

test "a supervisor who is chosen despite a near match keeps the case, unless it's given out anew" {
  supervisors = [supervisor("Ruth", worked: ["Acme Foods"], away: [3, 4]), supervisor("Sam")]
  cases = [matter("Kite", parties: ["Acme"], heard: [2, 3, 4])]
  term = term_of(clinic_of(four_students(), supervisors, cases), [team_of(0, 1)])
  expect rerun(term, steps: 200).teams[CaseId(0)].supervisor == SupervisorId(1)

  chosen = term.choosing(CaseId(0), march(2), SupervisorId(0))
  expect chosen.choices.size == 1 and rerun(chosen, steps: 200) == chosen
  anew = rerun(chosen, steps: 200, from_scratch: true)
  expect anew.teams[CaseId(0)].supervisor == SupervisorId(1) and anew.choices == []
}

test "a plan from scratch keeps the choices of unpinned cases, and plans around them" {
  cases = [matter("Wren", heard: [2]), matter("Kite", heard: [2])]
  records = clinic_of(four_students(), [supervisor("Ruth"), supervisor("Sam")], cases)
  who = SupervisorId(each(0, 1))
  before = term_of(records, [team_of(0, 1), team_of(2, 3)]).choosing(CaseId(0), march(2), who)
  after = rerun(before, steps: 200, from_scratch: true)
  expect after.choices == before.choices and after.teams[CaseId(0)].supervisor == who
  expect gaps_and_stand_ins(after) == (0, 0)
}

// Sam has to stand in at Wren, so Kite needs a screen if it shares Wren's supervisor.
test "a screen that a stand-in would bring is avoided, at the cost of even hours" {
  supervisors = [
    supervisor("Ruth", away: [2]),
    supervisor("Sam", worked: ["Acme"]),
    supervisor("Tom", away: [2]),
  ]
  cases = [
    matter("Wren", heard: [2], pinned: [0, 1], pinned_supervisor: 0),
    matter("Kite", parties: ["Acme"], pinned: [2, 3]),
    matter("Lark", hours: 20, pinned: [2, 3], pinned_supervisor: 2),
  ]

  before = term_of(clinic_of(four_students(), supervisors, cases), [
    team_of(0, 1),
    team_of(2, 3),
    team_of(2, 3, under: 2),
  ])
  expect screens_in(before) == 1 and screens_in(rerun(before, steps: 200)) == 0
}

// Only Sam can have Lark without a stand-in, but he's also on Wren, where Ana is conflicted.
test "a screen is accepted to save a stand-in" {
  students = [student("Ana", worked: ["Acme"])] + four_students()[1..]
  supervisors = [supervisor("Ruth", away: [2]), supervisor("Sam"), supervisor("Tom", away: [3])]
  cases = [
    matter("Wren", parties: ["Acme"], pinned: [2, 3], pinned_supervisor: 1),
    matter("Lark", heard: [2, 3], pinned: [0, 1]),
  ]

  teams = [team_of(2, 3, under: 1), team_of(0, 1)]
  before = term_of(clinic_of(students, supervisors, cases), teams)
    .choosing(CaseId(1), march(2), SupervisorId(2))
  expect (gaps_and_stand_ins(before), screens_in(before)) == ((0, 1), 0)
  after = rerun(before.with_choices([]), steps: 200)
  expect (gaps_and_stand_ins(after), screens_in(after)) == ((0, 0), 1)
}

// Lark needs a screen for both Ana and Ben if it's Ruth's, and for Ana alone if it's Sam's.
test "partners who are both conflicted count as two screens" {
  students = [student("Ana", worked: ["Acme", "Bolt"]), student("Ben", worked: ["Acme"])]
  cases = [
    matter("Wren", parties: ["Acme"], pinned: [2, 3], pinned_supervisor: 0),
    matter("Kite", parties: ["Bolt"], pinned: [2, 3], pinned_supervisor: 1),
    matter("Lark", pinned: [0, 1]),
  ]

  records =
    clinic_of(students + four_students()[2..], [supervisor("Ruth"), supervisor("Sam")], cases)
  before = term_of(records, [team_of(2, 3), team_of(2, 3, under: 1), team_of(0, 1)])
  expect screens_in(before) == 2 and screens_in(rerun(before, steps: 200)) == 1
}

test "a full calendar is planned with no stand-ins, and hours that are close to even" {
  set_time_limit(120s)
  term = rerun(Term(full_calendar(each(30, 70), 1)))
  expect term.open_cases() == [] and gaps_and_stand_ins(term).1 == 0
  hours = supervisor_hours(term)
  average = hours.sum() / hours.size
  expect hours.filter(total => (total - average).abs() > average / 10) == []
}

test "the search sees the same stand-ins and gaps as the page shows" (seed: u32) {
  term = with_some_choices(busy_term(seed), seed)
  (ids, supervisors) = (term.teams.keys().reversed(), term.clinic.supervisors.keys())
  chosen = ids.map(id => Int(term.teams[id].supervisor))
  outcomes = court_days.of_cases(term.clinic, ids, term.choices)
    .map(day => day.outcome(chosen, supervisors.size))
  seen = outcomes.flat_map(it => it.stand_ins).map(((case, who)) => (Int(ids[case]), who))

  cover = Cover(term)
  shown = staffed_hearings(term).filter_map(((id, day)) => {
    who = try cover.at(id, day)
    if who == term.teams[id].supervisor { none } else { (Int(id), Int(who)) }
  })

  expect seen.sorted() == shown.sorted()
  expect outcomes.sum(it => it.unsupervised) == cover.gaps(term).size
}

test "the search sees the same screens as the page shows" (seed: u32) {
  var rng = random.new(seed), records = busy_clinic(seed)
  firms = [Name("Acme"), Name("Bolt"), Name("Crown")]
  for _, edit person in records.students { person.employers = some_of(firms, 0.35, edit rng) }
  term = with_some_choices(haphazard_term(records, seed), seed)

  ids = term.teams.keys()
  pairing = Pairing { pairs: term.pairs, holders: Map.of(ids, id => (id, term.teams[id].pair)) }
  draft = rota_for(term, pairing, term.choices).draft(ids.map(id => Int(term.teams[id].supervisor)))
  shown = trails.follow_all(term, Cover(term)).filter(trail => trail.needs_screen())
  expect draft.screened.map(case => Int(ids[case])).sorted()
    == shown.map(trail => Int(trail.case)).sorted()
}
