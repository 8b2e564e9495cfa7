import ../rules/changes
import ../rules/clinic { CaseId, Hours, SupervisorId }
import ../rules/fixtures {
  clinic_of, march, matter, pair_of, student, supervisor, team_of, term_of,
}
import ../rules/term { Term }
import ../rules/workload
import ./planner { rerun }
import ./supervision { shortfall }

const ruth = SupervisorId(0)

// The cases go to each pair and each supervisor in turn, and two are heard a day from March 1.
// Everyone is pinned but the supervisors.
pub fn dealt_out(pairs: Size, supervisors: Size, cases: Size, hours: List<Hours> = [40]) -> Term {
  var records = clinic_of(
    List.filled_by(2 * pairs, n => student("Student {n}")),
    List.filled_by(
      supervisors,
      n => supervisor(if n == 0 { "Ruth" } else { "Supervisor {n + 1}" }),
    ),
    List.filled_by(cases, n => matter("Case {n + 1}", hours: hours[n % hours.size])),
  )

  teams = List.filled_by(
    cases,
    n => team_of(2 * (n % pairs), 2 * (n % pairs) + 1, under: n % supervisors),
  )
  for n in 0..pairs { records.pin_pair(pair_of(2 * n, 2 * n + 1)) }
  for id, edit case in records.cases {
    case.hearings = [march(1).plus_days(Int(id) / 2) else panic("the term ends in 2027")]
    case.pins.students = teams[Int(id)].pair.members()
  }

  term_of(records, teams)
}

fn large() -> Term { dealt_out(12, 6, 96) }
fn small() -> Term { dealt_out(6, 3, 24) }

pub fn with_ruth_away(term: Term, days: [Int]) -> Term {
  var records = copy term.clinic
  records.supervisors[ruth].days_away = days.map(march)
  term.with_records(records)
}

fn handed_over(before: Term, after: Term) -> List<CaseId> {
  before.teams.keys().filter(id => after.teams[id].supervisor != before.teams[id].supervisor)
}

fn hours_in(term: Term) -> List<Int> {
  term.clinic.supervisors.keys().map(id => workload.of_supervisor(term, id).hours)
}

fn spread(hours: [Int]) -> Int { hours.sorted()[hours.size - 1] - hours.sorted()[0] }

test "a run changes nothing in a clinic that's dealt out in turn" {
  set_time_limit(120s)
  term = each(large(), small())
  expect term.open_cases() == [] and rerun(term) == term
}

test "one day away in the large clinic hands over two cases, and a second run none" {
  set_time_limit(120s)
  before = with_ruth_away(large(), [1])
  after = rerun(before)
  expect handed_over(before, after).size == 2 and handed_over(before, after).has(CaseId(0))
  expect hours_in(after) == List.filled(6, 640) and shortfall(after) == (0, 0)
  expect rerun(after) == after
}

test "one day away in the small clinic hands over two cases" {
  before = with_ruth_away(small(), [1])
  after = rerun(before)
  expect handed_over(before, after).size == 2
  expect hours_in(after) == [320, 320, 320] and shortfall(after) == (0, 0)
}

test "one day away among cases of different lengths hands over one or two" {
  before = with_ruth_away(dealt_out(8, 4, 28, hours: [20, 30, 40, 50, 60]), [1])
  after = rerun(before)
  expect 1 <= handed_over(before, after).size <= 2
  expect spread(hours_in(before)) == 40 and spread(hours_in(after)) <= 40
  expect shortfall(after) == (0, 0)
}

test "choosing who attends a hearing hands over two cases, and the choice lasts" {
  set_time_limit(120s)
  before = large().choosing(CaseId(0), march(1), SupervisorId(2))
  after = rerun(before)
  expect handed_over(before, after).size == 2
  expect hours_in(after) == List.filled(6, 640) and shortfall(after) == (0, 0)
  expect after.chosen_for(CaseId(0), march(1)) == SupervisorId(2)
}

test "three days away hand over six cases" {
  set_time_limit(120s)
  before = with_ruth_away(large(), [1, 4, 7])
  after = rerun(before)
  expect handed_over(before, after).size == 6
  expect hours_in(after) == List.filled(6, 640) and shortfall(after) == (0, 0)
}

test "two new cases are staffed, and no old one is handed over" {
  set_time_limit(120s)
  var records = large().clinic
  for n in 96..98 {
    records.cases[CaseId(n)] = matter("Case {n + 1}", hours: 40, heard: [1])
  }

  before = large().with_records(records)
  after = rerun(before)
  expect after.open_cases() == [] and shortfall(after) == (0, 0)
  expect handed_over(before, after) == []
}

test "a supervisor who is pinned and away keeps the case, and someone stands in" {
  set_time_limit(120s)
  var records = with_ruth_away(large(), [1]).clinic
  records.cases[CaseId(0)].pins.supervisor = ruth
  before = large().with_records(records)
  expect rerun(before) == before and shortfall(before) == (0, 1)
}

test "a new supervisor is handed her share, and nothing else changes" {
  noor = SupervisorId(3)
  var records = small().clinic
  records.supervisors[noor] = supervisor("Noor")
  before = small().with_records(records)
  after = rerun(before)
  found = changes.between(before, after)
  expect found.size == 6 and found.all(change => change is :handed_over(_, who) and who == noor)
  expect hours_in(after) == [240, 240, 240, 240] and shortfall(after) == (0, 0)
}
