// How many cases a rerun moves from one pair to another.
import ../rules/clinic { CaseId, Hours, StudentId }
import ../rules/fixtures { clinic_of, matter, pair_of, student, supervisor, team_of, term_of }
import ../rules/term { Term }
import ../rules/workload
import ./planner { rerun }

// Each pair has the same number of 40-hour cases, and nothing is pinned.
fn even_term(pairs: Size, cases_each: Size) -> Term {
  students = List.filled_by(2 * pairs, n => student("Student {n}"))
  cases = List.filled_by(pairs * cases_each, n => matter("Case {n}", hours: 40))
  teams = List.filled_by(cases.size, n => team_of(2 * (n % pairs), 2 * (n % pairs) + 1))
  term_of(clinic_of(students, [supervisor("Ruth")], cases), teams)
}

fn with_new_case(term: Term, hours: Hours) -> Term {
  var records = copy term.clinic
  records.cases[CaseId(term.clinic.cases.size)] = matter("Wren", hours: hours)
  term.with_records(records)
}

fn with_two_new_students(term: Term) -> Term {
  var records = copy term.clinic
  for n in 0..2 {
    records.students[StudentId(term.clinic.students.size + n)] = student("New {n}")
  }

  term.with_records(records)
}

fn moved(before: Term, after: Term) -> List<CaseId> {
  before.teams.keys()
    .filter(id => after.teams.get(id) is some(it) and it.pair != before.teams[id].pair)
}

fn hours_in(term: Term) -> List<Int> {
  term.pairs.map(pair => workload.of_pair(term, pair).hours).sorted()
}

test "a long new case moves three old ones, and parts no pair" {
  set_time_limit(120s)
  before = with_new_case(even_term(10, 4), 160)
  after = rerun(before)
  expect after.open_cases() == [] and moved(before, after).size == 3
  expect Set.of(after.pairs) == Set.of(before.pairs)
  expect hours_in(after) == List.filled(6, 160) + List.filled(4, 200)
}

test "two new students become a pair, only their cases move, and a second run moves none" {
  set_time_limit(120s)
  (pairs, cases_each, moves, hours) = each(
    (10, 4, 3, List.filled(4, 120) + List.filled(7, 160)),
    (20, 5, 4, List.filled(5, 160) + List.filled(16, 200)),
  )

  before = with_two_new_students(even_term(pairs, cases_each))
  after = rerun(before)
  expect moved(before, after).map(id => after.teams[id].pair)
    == List.filled(moves, pair_of(2 * pairs, 2 * pairs + 1))
  expect hours_in(after) == hours and moved(after, rerun(after)) == []
}
