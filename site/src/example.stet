// The made-up clinic that a first visit shows. It's planned while the page is being built.
import time { Date }
import ./planning/planner
import ./rules/clinic {
  Case, CaseId, Clinic, Hours, Pair, Pins, Student, StudentId, Supervisor, SupervisorId,
}
import ./rules/names { Name }
import ./rules/term { Term }

pub const example_term = planned_example()

const students = [
  student("Amara Okafor", ["Harbor Property Group"], ["French"], [(3, 9), (4, 27)]),
  student("Ben Castillo", ["Quick-Mart"], ["Spanish"], [(3, 9), (3, 11)]),
  student("Chloe Tran", ["Legal Aid Society"], ["Vietnamese"], [(3, 11), (4, 29)]),
  student("Dev Raman", ["Meridian Bank"], ["Tamil"], [(3, 10), (4, 27)]),
  student("Elena Marín", ["City Housing Authority"], ["Spanish"], [(3, 10), (4, 28)]),
  student("Farid Haddad", [], ["Arabic", "French"], [(3, 9), (4, 28)]),
  student("Grace Liu", ["Pike & Dunn LLP"], ["Mandarin"], [(3, 11), (4, 27)]),
  student("Hugo Baptiste", ["Northline Freight"], ["Haitian Creole"], [(3, 10), (4, 29)]),
  student("Imani Brooks", ["St. Anne's Hospital"], [], [(3, 9), (4, 29)]),
  student("Jonah Weiss", ["Harbor Property Group"], [], [(3, 11), (4, 28)]),
  student("Katya Sokol", ["Brightway Staffing"], ["Russian"], [(3, 10), (4, 27)]),
  student("Luis Ortega", [], ["Spanish"], [(3, 9), (4, 28)]),
]

// Ruth is pinned to Junco and away for its first hearing, so someone has to stand in.
const supervisors = [
  Supervisor {
    name: "Ruth Adler",
    employers: [Name("Pike & Dunn LLP")],
    days_away: in_spring([(2, 9)]),
  },
  Supervisor { name: "Marcus Bell", employers: [Name("City Housing Authority")] },
  Supervisor { name: "Noor Siddiqui" },
]

const cases = [
  case("Avocet", 60, ["R. Delgado", "Harbor Property Group"], ["Spanish"], [(2, 16), (3, 9)]),
  case("Bittern", 35, ["T. Whitfield", "QuickMart, Inc."], [], [(2, 23)]),
  case("Curlew", 80, ["S. Mansour"], ["Arabic"], [(3, 9), (4, 13)]),
  case("Dunlin", 45, ["M. Pierre", "City Housing Authority"], ["Haitian Creole"], [(3, 2)]),
  case("Egret", 50, ["W. Zhang", "Golden Lotus Restaurant"], ["Mandarin"], [(3, 18)]),
  case("Finch", 25, ["D. Hollis", "St. Anne's Hospital"], [], []),
  case("Grebe", 70, ["A. Reyes", "Northline Freight"], ["Spanish"], [(3, 10), (4, 20)]),
  case("Heron", 55, ["L. Pham", "Meridian Bank"], ["Vietnamese"], [(3, 23)]),
  case("Ibis", 40, ["O. Petrenko", "Lakeview Motors"], ["Russian"], [(2, 25)]),
  case("Junco", 65, ["C. Abbott", "County School Board"], [], [(2, 9), (4, 27)]),
  case("Kestrel", 30, ["J. Moreno", "Brightway Staffing Services"], [], [(4, 6)]),
  case("Lark", 45, ["F. Diallo"], ["French"], [(4, 15)]),
  case("Merlin", 40, ["P. Novak", "Pike and Dunn"], [], [(3, 2)]),
  case("Nightjar", 30, ["E. Sandoval", "Eastside Apartments"], ["Spanish"], [(3, 25)]),
]

const late_arrival = case("Osprey", 40, ["G. Turner", "Harbor Property Group"], [], [(4, 8)])

fn planned_example() -> Term {
  var clinic = Clinic {}
  for id, person in students { clinic.students[StudentId(id)] = person }
  for id, person in supervisors { clinic.supervisors[SupervisorId(id)] = person }
  for id, matter in cases { clinic.cases[CaseId(id)] = matter }

  // Chloe and Dev carry Junco over from last term, so his conflict keeps her off Heron.
  returning = Pair.between(StudentId(2), StudentId(3))
  clinic.pin_pair(returning)
  clinic.cases[CaseId(9)].pins = Pins { students: returning.members(), supervisor: SupervisorId(0) }

  planned = planner.rerun(Term(clinic), steps: 1000)
  clinic.cases[CaseId(cases.size)] = late_arrival
  planned.with_records(clinic)
}

fn student(name: Str, employers: [Text], languages: [Text], exams: [(Int, Int)]) -> Student {
  Student {
    name,
    employers: names.from_entries(employers),
    languages: names.from_entries(languages),
    exam_days: in_spring(exams),
  }
}

fn case(
  code_name: Str,
  hours: Hours,
  parties: [Text],
  languages: [Text],
  hearings: [(Int, Int)],
) -> Case {
  Case {
    code_name,
    hours,
    parties: names.from_entries(parties),
    languages: names.from_entries(languages),
    hearings: in_spring(hearings),
  }
}

fn in_spring(days: [(Int, Int)]) -> List<Date> {
  days.map(((month, day)) => Date.of(2027, month, day) else panic("the example has no such day"))
}
