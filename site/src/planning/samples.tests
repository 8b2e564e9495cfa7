// The larger terms that tests give to the planner, and what may happen to one between two runs.
import random
import time { Date }
import ../rules/clinic { Clinic, Hours, SupervisorId }
import ../rules/drawn { several }
import ../rules/fixtures {
  clinic_of, firm, march, matter, numbered_students, student, supervisor, team_of, term_of,
}
import ../rules/term { Plan, Term }

pub const ruth = SupervisorId(0)

// Day 0 is March 1.
pub fn day_of_term(n: Int) -> Date { march(1).plus_days(n) else panic("the term ends in 2027") }

// The cases go to each pair and each supervisor in turn. Nothing is pinned, and nothing is heard.
pub fn dealt_out(pairs: Size, supervisors: Size, cases: Size, hours: List<Hours> = [40]) -> Term {
  records = clinic_of(
    numbered_students(2 * pairs),
    List.filled_by(
      supervisors,
      n => supervisor(if n == 0 { "Ruth" } else { "Supervisor {n + 1}" }),
    ),
    List.filled_by(cases, n => matter("Case {n + 1}", hours: hours[n % hours.size])),
  )

  teams = List.filled_by(
    cases,
    n => team_of(2 * (n % pairs), 2 * (n % pairs) + 1, under: n % supervisors),
  )
  term_of(records, teams)
}

// Pins everyone but the supervisors, and has two cases heard a day from March 1.
pub fn under_way(term: Term) -> Term {
  var records = copy term.clinic
  for pair in term.pairs { records.pin_pair(pair) }
  for id, team in term.teams {
    records.cases[id].hearings = [day_of_term(Int(id) / 2)]
    records.cases[id].pins.students = team.pair.members()
  }

  term.with_records(records)
}

pub fn with_ruth_away(term: Term, days: [Int]) -> Term {
  var records = copy term.clinic
  records.supervisors[ruth].days_away = days.map(march)
  term.with_records(records)
}

pub fn with_first_cases_open(term: Term, count: Int) -> Term {
  teams = term.teams.filter((id, _) => Int(id) >= count)
  Term.following(term.clinic, Plan { pairs: term.pairs, teams })
}

// Forty students, six supervisors who are each away on three days, and 100 cases.
pub fn full_calendar(day_count: Int, seed: Int, hearings_each: Size = 2) -> Clinic {
  var rng = random.new(seed)
  days = List.filled_by(day_count, day_of_term)
  firms = List.filled_by(150, firm)
  var records = clinic_of(
    List.filled_by(40, n => student("Student {n}", worked: several(firms, 2, edit rng))),
    List.filled_by(6, n => supervisor("Supervisor {n}", worked: several(firms, 3, edit rng))),
    List.filled_by(
      100,
      n => matter("Case {n}", hours: 10 + rng.below(70), parties: several(firms, 1, edit rng)),
    ),
  )

  for _, edit person in records.supervisors { person.days_away = several(days, 3, edit rng) }
  for _, edit case in records.cases { case.hearings = several(days, hearings_each, edit rng) }
  records
}
