// Who goes to each hearing.
import time { Date }
import ./clinic { CaseId, Pair, StudentId }
import ./eligibility { is_free }
import ./names { Name }
import ./promises
import ./term { Term }
import ./workload

// `unspoken` has the case's languages that nobody who's attending speaks.
pub data Hearing { day: Date, case: CaseId, attending: List<StudentId>, unspoken: List<Name> }

// Returns every hearing in order of date. Nobody attends one whose case is open.
pub fn hearings(term: Term) -> List<Hearing> {
  claim every id, case in term.clinic.cases {
    every day in case.hearings { is_listed(result, id, day) }
  }

  claim every hearing in result { is_true_hearing(term, hearing) }

  // The harm: a student is sent to two courtrooms on one day.
  claim every one in result {
    every other in result { do_not_clash(one, other) }
  }

  var found = List<Hearing>()
  for id, _ in term.clinic.cases {
    invariant every hearing in found {
      is_true_hearing(term, hearing) and is_as_chosen(term, hearing)
    }

    invariant every done, case in term.clinic.cases {
      _rest.has(done) or every day in case.hearings { is_listed(found, done, day) }
    }

    found.extend(hearings_of(term, id))
  }

  prove every one in found {
    every other in found { do_not_clash(one, other) }
  } by {
    partners_split_up(term, one, other)
  }

  found.sorted_by(hearing => hearing.day)
}

fn hearings_of(term: Term, id: CaseId) -> List<Hearing> {
  claim every hearing in result {
    is_true_hearing(term, hearing) and is_as_chosen(term, hearing)
  }

  claim every day in term.clinic.cases[id].hearings { is_listed(result, id, day) }

  var found = List<Hearing>()
  for day in term.clinic.cases[id].hearings {
    attending = attendance(term, id, day)
    found.push(Hearing { day, case: id, attending, unspoken: unspoken_by(term, id, attending) })
  }

  found
}

fn attendance(term: Term, id: CaseId, day: Date) -> List<StudentId> {
  proved require term.clinic.cases.get(id) is some(case) and case.hearings.has(day)
  claim is_covered(term, id, day, result)

  pair = term.teams.get(id)?.pair else return []
  [one, other] = cases_heard(term, pair, day) else return term.clinic.members_by_name(pair)
    .filter(student => is_free(term.clinic, student, day))

  // A pair only has two hearings on a day when both are free. They split up in whichever way leaves
  // fewer languages uncovered.
  in_order =
    unspoken_by(term, one, [pair.first]).size + unspoken_by(term, other, [pair.second]).size
  swapped = unspoken_by(term, one, [pair.second]).size + unspoken_by(term, other, [pair.first]).size
  goes_to_one = if in_order <= swapped { pair.first } else { pair.second }
  [if id == one { goes_to_one } else { pair.other_than(goes_to_one) }]
}

fn cases_heard(term: Term, pair: Pair, day: Date) -> List<CaseId> {
  claim result.all_distinct(id => id)
    and result.size == promises.heard_on(term.clinic, term.teams, pair, day).size
  claim every id: CaseId {
    result.has(id) == promises.heard_on(term.clinic, term.teams, pair, day).has(id)
  }

  found = workload.of_pair(term, pair).cases.filter(it => term.clinic.cases[it].hearings.has(day))
  spec heard = promises.heard_on(term.clinic, term.teams, pair, day)
  proof pigeonhole(found, id => id, heard)
  proof pigeonhole(heard, id => id, found)
  found
}

fn unspoken_by(term: Term, id: CaseId, students: [StudentId]) -> List<Name> {
  claim needs_interpreters(term, id, students, result)

  spoken = students.flat_map(student => term.clinic.students[student].languages)
  term.clinic.cases[id].languages.filter(language => not language.is_among(spoken))
}

spec fn is_listed(listed: [Hearing], id: CaseId, day: Date) -> Bool {
  any hearing in listed { hearing.case == id and hearing.day == day }
}

spec fn is_true_hearing(term: Term, hearing: Hearing) -> Bool {
  term.clinic.cases.get(hearing.case) is some(case)
    and case.hearings.has(hearing.day)
    and is_covered(term, hearing.case, hearing.day, hearing.attending)
    and needs_interpreters(term, hearing.case, hearing.attending, hearing.unspoken)
}

// A staffed case sends at least one of its own pair, and nobody who has an exam.
spec fn is_covered(term: Term, id: CaseId, day: Date, attending: [StudentId]) -> Bool {
  team = term.teams.get(id) else return attending.is_empty()
  not attending.is_empty() and every student in attending {
    team.pair.has(student) and not term.clinic.students[student].exam_days.has(day)
  }
}

spec fn needs_interpreters(
  term: Term,
  id: CaseId,
  attending: [StudentId],
  unspoken: [Name],
) -> Bool {
  every language: Name {
    is_spoken = any student in attending {
      any spoken in term.clinic.students[student].languages {
        promises.are_same_name(language, spoken)
      }
    }

    unspoken.has(language) == (term.clinic.cases[id].languages.has(language) and not is_spoken)
  }
}

spec fn do_not_clash(one: Hearing, other: Hearing) -> Bool {
  if one.day == other.day and one.case != other.case {
    every student in one.attending { not other.attending.has(student) }
  }
}

spec fn is_as_chosen(term: Term, hearing: Hearing) -> Bool {
  attendance(term, hearing.case, hearing.day) returns _
    and attendance(term, hearing.case, hearing.day) == hearing.attending
}

proof fn partners_split_up(term: Term, one: Hearing, other: Hearing) {
  require is_true_hearing(term, one) and is_as_chosen(term, one)
  require is_true_hearing(term, other) and is_as_chosen(term, other)
  claim do_not_clash(one, other)

  if one.day != other.day or one.case == other.case { return }
  pair = term.teams.get(one.case)?.pair else return
  if term.teams.get(other.case)?.pair != pair { return }

  // The term's own rule leaves room for no third hearing.
  prove promises.covers_the_day(term.clinic, term.teams, pair, one.day)
  spec heard = promises.heard_on(term.clinic, term.teams, pair, one.day)
  prove heard.has(one.case) and heard.has(other.case) and heard.size == 2
}
