// How many cases a rerun moves from one pair to another.
import random
import ../rules/clinic { CaseId, Hours, Pair, StudentId }
import ../rules/drawn { doubtful_clinic, haphazard_term, some_of }
import ../rules/fixtures { clinic_of, matter, pair_of, student, supervisor, term_of }
import ../rules/holds { Hold }
import ../rules/term { Plan, Term }
import ../rules/workload
import ./measures { differences, pair_hours }
import ./planner { rerun }
import ./samples { dealt_out, with_first_cases_open }

fn with_new_case(term: Term, hours: Hours) -> Term {
  var records = copy term.clinic
  records.cases[CaseId(term.clinic.cases.size)] = matter("Wren", hours: hours)
  term.with_records(records)
}

fn with_two_new_students(term: Term) -> Term {
  var records = copy term.clinic
  for n in 0..2 {
    records.students[StudentId(term.clinic.students.size + n)] = student("New {n}")
  }

  term.with_records(records)
}

fn moved(before: Term, after: Term) -> List<CaseId> {
  before.teams.keys()
    .filter(id => after.teams.get(id) is some(it) and it.pair != before.teams[id].pair)
}

test "a long new case moves three old ones, and parts no pair" {
  set_time_limit(120s)
  before = with_new_case(dealt_out(10, 1, 40), 160)
  after = rerun(before)
  expect after.open_cases() == [] and moved(before, after).size == 3
  expect Set.of(after.pairs) == Set.of(before.pairs)
  expect pair_hours(after) == List.filled(6, 160) + List.filled(4, 200)
}

test "two new students become a pair, only their cases move, and a second run moves none" {
  set_time_limit(120s)
  (pairs, cases_each, moves, hours) = each(
    (10, 4, 3, List.filled(4, 120) + List.filled(7, 160)),
    (20, 5, 4, List.filled(5, 160) + List.filled(16, 200)),
  )

  before = with_two_new_students(dealt_out(pairs, 1, pairs * cases_each))
  after = rerun(before)
  expect moved(before, after).map(id => after.teams[id].pair)
    == List.filled(moves, pair_of(2 * pairs, 2 * pairs + 1))
  expect pair_hours(after) == hours and moved(after, rerun(after)) == []
}

test "no more cases move, and no pair is parted, however the cases had been dealt" {
  set_time_limit(120s)
  var rng = random.new(each(0..12))
  in_turn = dealt_out(20, 1, 100)
  var teams = in_turn.teams.values()
  rng.shuffle(edit teams)

  before = with_two_new_students(term_of(in_turn.clinic, teams))
  after = rerun(before)
  expect moved(before, after).map(id => after.teams[id].pair) == List.filled(4, pair_of(40, 41))
  expect pair_hours(after) == List.filled(5, 160) + List.filled(16, 200)
}

test "with cases of many lengths, two new students move under a quarter, and hours stay even" {
  set_time_limit(120s)
  var rng = random.new(each(0..4))
  var records = dealt_out(20, 1, 100).clinic
  for _, edit case in records.cases { case.hours = 10 + rng.below(70) }

  before = with_two_new_students(rerun(Term(records)))
  after = rerun(before)
  hours = pair_hours(after)
  average_case = hours.sum() / 100
  expect moved(before, after).size < 25 and hours[20] - hours[0] <= average_case / 2
}

// Whether the run could have given these cases to these pairs, with hours at least as even.
fn costs_nothing(before: Term, after: Term, given: [(CaseId, Pair)]) -> Bool {
  var teams = copy after.teams
  for (id, pair) in given { teams[id].pair = pair }
  other = Term.following(after.clinic, Plan { pairs: after.pairs, teams })
  other.teams.size == teams.size
    and differences(pair_hours(other)) <= differences(pair_hours(after))
    and given.all(((id, _)) => Hold.on(before, id).allows(teams[id]))
}

// The slow model tries each moved case with its old pair, alone and for each of their new cases.
fn could_go_back(before: Term, after: Term) -> List<CaseId> {
  moved(before, after).filter(id => {
    (former, present) = (before.teams[id].pair, after.teams[id].pair)
    newly_given =
      workload.of_pair(after, former).cases.filter(it => before.teams.get(it)?.pair != former)
    costs_nothing(before, after, [(id, former)])
      or newly_given.any(other => costs_nothing(before, after, [(id, former), (other, present)]))
  })
}

test "in a small clinic with pins and near matches, no case that a run moves could go back" {
  set_time_limit(120s)
  (seed, steps) = (each(0..300), each(10, 200))
  before = with_first_cases_open(haphazard_term(doubtful_clinic(seed), seed), seed % 4)
  expect could_go_back(before, rerun(before, steps: steps)) == []
}

// Up to 16 students have 20 to 30 cases, many of which are of one length or heard on one day.
fn middling_term(seed: Int) -> Term {
  var rng = random.new(seed)
  days = [1, 2, 3, 4, 5, 6]
  students = List.filled_by(
    8 + rng.below(9),
    n => student(
      "Student {n}",
      worked: some_of<Text>(["Acme", "Bolt", "Dell Foods"], 0.1, edit rng),
      speaks: some_of<Text>(["Thai"], 0.4, edit rng),
      exams: some_of(days, 0.3, edit rng),
    ),
  )
  cases = List.filled_by(
    20 + rng.below(11),
    n => matter(
      "Case {n}",
      hours: if seed % 2 == 0 { 20 * (1 + rng.below(3)) } else { 10 + rng.below(70) },
      parties: some_of<Text>(["Acme", "Bolt", "Dell"], 0.2, edit rng),
      needs: some_of<Text>(["Thai"], 0.2, edit rng),
      heard: some_of(days, 0.1 * F64(seed % 5), edit rng),
      pinned: some_of([n % 8], 0.1, edit rng),
    ),
  )

  records = clinic_of(students, [supervisor("Ruth"), supervisor("Sam")], cases)
  term = with_first_cases_open(haphazard_term(records, seed), seed % 4)
  if seed % 3 == 0 { with_two_new_students(term) } else { term }
}

test "however short the search, no case that it moves in a larger clinic could go back" {
  set_time_limit(120s)
  before = middling_term(each(0..60))
  expect could_go_back(before, rerun(before, steps: each(40, 1000))) == []
}
