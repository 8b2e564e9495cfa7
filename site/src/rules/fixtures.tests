// Short ways to write a clinic in a test. Each record's id is its place in its list.
import time { Date }
import ./clinic {
  Case, CaseId, Clinic, Hours, Pair, Pins, Student, StudentId, Supervisor, SupervisorId,
}
import ./names { Name }
import ./term { Plan, Team, Term }

pub fn march(day: Int) -> Date { Date.of(2027, 3, day) else panic("March has no such day") }

fn to_names(texts: [Text]) -> List<Name> { texts.map(text => Name(text)) }

pub fn student(
  name: Str,
  worked: List<Text> = [],
  speaks: List<Text> = [],
  exams: List<Int> = [],
) -> Student {
  Student {
    name,
    employers: to_names(worked),
    languages: to_names(speaks),
    exam_days: exams.map(march),
  }
}

pub fn four_students() -> List<Student> { ["Ana", "Ben", "Cy", "Di"].map(name => student(name)) }

pub fn numbered_students(count: Size) -> List<Student> {
  List.filled_by(count, n => student("Student {n}"))
}

// No two of these look alike, as "Firm1" and "Firm2" would.
pub fn firm(n: Int) -> Text { "{100 + n}-{100 + n}" }

pub fn supervisor(name: Str, worked: List<Text> = [], away: List<Int> = []) -> Supervisor {
  Supervisor { name, employers: to_names(worked), days_away: away.map(march) }
}

pub fn matter(
  code_name: Str,
  hours: Hours = 10,
  parties: List<Text> = [],
  needs: List<Text> = [],
  heard: List<Int> = [],
  pinned: List<Int> = [],
  pinned_supervisor: Int? = none,
) -> Case {
  Case {
    code_name,
    hours,
    parties: to_names(parties),
    languages: to_names(needs),
    hearings: heard.map(march),
    pins: Pins {
      students: pinned.map(id => StudentId(id)),
      supervisor: pinned_supervisor.map(id => SupervisorId(id)),
    },
  }
}

pub fn pair_of(one: Int, other: Int) -> Pair { Pair.between(StudentId(one), StudentId(other)) }

pub fn clinic_of(students: [Student], supervisors: [Supervisor], cases: [Case]) -> Clinic {
  var made = Clinic {}
  for id, person in students { made.students[StudentId(id)] = person }
  for id, person in supervisors { made.supervisors[SupervisorId(id)] = person }
  for id, case in cases { made.cases[CaseId(id)] = case }
  made
}

pub fn team_of(one: Int, other: Int, under: Int = 0) -> Team {
  Team { pair: pair_of(one, other), supervisor: SupervisorId(under) }
}

// Pairs the students off in order, and offers each team the case that has its place in the list.
pub fn term_of(clinic: Clinic, teams: [Team]) -> Term {
  var plan = Plan {}
  for first in 0..clinic.students.size - 1 by 2 { plan.pairs.push(pair_of(first, first + 1)) }
  for id, team in teams { plan.teams[CaseId(id)] = team }
  Term.following(clinic, plan)
}

pub fn open_names(term: Term) -> List<Text> {
  term.open_cases().map(id => term.clinic.cases[id].code_name)
}
