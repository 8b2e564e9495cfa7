// Who goes to each hearing.
import time { Date }
import ./clinic { CaseId, StudentId }
import ./eligibility { is_free }
import ./names { Name }
import ./term { Term }
import ./workload

// `unspoken` has the case's languages that nobody who's attending speaks.
pub data Hearing { day: Date, case: CaseId, attending: List<StudentId>, unspoken: List<Name> }

// Returns every hearing in order of date. Nobody attends one whose case is open.
pub fn hearings(term: Term) -> List<Hearing> {
  var found = List<Hearing>()
  for id, case in term.clinic.cases {
    for day in case.hearings {
      attending = attendance(term, id, day)
      found.push(Hearing { day, case: id, attending, unspoken: unspoken_by(term, id, attending) })
    }
  }

  found.sorted_by(hearing => hearing.day)
}

fn attendance(term: Term, id: CaseId, day: Date) -> List<StudentId> {
  pair = term.teams.get(id)?.pair else return []
  that_day =
    workload.of_pair(term, pair).cases.filter(it => term.clinic.cases[it].hearings.has(day))
  [one, other] = that_day else return term.clinic.members_by_name(pair)
    .filter(student => is_free(term.clinic, student, day))

  // A pair only has two hearings on a day when both are free. They split up in whichever way leaves
  // fewer languages uncovered.
  in_order =
    unspoken_by(term, one, [pair.first]).size + unspoken_by(term, other, [pair.second]).size
  swapped = unspoken_by(term, one, [pair.second]).size + unspoken_by(term, other, [pair.first]).size
  goes_to_one = if in_order <= swapped { pair.first } else { pair.second }
  [if id == one { goes_to_one } else { pair.other_than(goes_to_one) }]
}

fn unspoken_by(term: Term, id: CaseId, students: [StudentId]) -> List<Name> {
  spoken = students.flat_map(student => term.clinic.students[student].languages)
  term.clinic.cases[id].languages.filter(language => not language.is_among(spoken))
}
