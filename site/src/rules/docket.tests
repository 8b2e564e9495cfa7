import ./drawn { crowded_clinic, haphazard_term }
import ./fixtures { clinic_of, matter, student, supervisor, team_of, term_of }

type Day = Int where 1 <= it <= 6

test "a staffed hearing has someone, who has no exam and no other hearing that day" (
  exams: (Day, Day),
  hearing_days: List<(Day, Day)>,
) {
  students = [student("Ana", speaks: ["Thai"], exams: [exams.0]), student("Ben", exams: [exams.1])]
  cases = hearing_days.map(((one, other)) => matter("Wren", needs: ["Thai"], heard: [one, other]))
  term = term_of(clinic_of(students, [supervisor("Ruth")], cases), cases.map(_ => team_of(0, 1)))
  listed = hearings(term)
  for hearing in listed {
    expect hearing.attending.is_empty() == not term.teams.has(hearing.case)
    others = listed.filter(other => other.day == hearing.day and other.case != hearing.case)
    for id in hearing.attending {
      expect not term.clinic.students[id].exam_days.has(hearing.day)
      expect not others.any(other => other.attending.has(id))
    }
  }
}

test "partners who split up send the speaker to the case that needs them" {
  students = [student("Ana"), student("Ben", speaks: ["Thai"])]
  cases = [matter("Wren", needs: ["Thai"], heard: [1]), matter("Lark", heard: [1])]
  term = term_of(clinic_of(students, [supervisor("Ruth")], cases), [team_of(0, 1), team_of(0, 1)])
  expect hearings(term).flat_map(hearing => hearing.attending) == [StudentId(1), StudentId(0)]
}

fn missing(term: Term, id: CaseId, student: StudentId) -> Int {
  spoken = term.clinic.students[student].languages
  term.clinic.cases[id].languages.count(language => not spoken.has(language))
}

test "all who are free are listed, and partners who split up need as few interpreters as can be" (
  seed: u32,
) {
  term = haphazard_term(crowded_clinic(seed), seed)
  listed = hearings(term)
  expect listed.size == term.clinic.cases.values().sum(case => case.hearings.size)
  expect listed.map(it => it.day) == listed.map(it => it.day).sorted()

  for hearing in listed {
    pair = term.teams.get(hearing.case)?.pair else continue
    that_day = listed.filter(it => it.day == hearing.day and term.teams.get(it.case)?.pair == pair)
    free = pair.members().filter(id => not term.clinic.students[id].exam_days.has(hearing.day))
    expect Set.of(that_day.flat_map(it => it.attending)) == Set.of(free)

    [one, other] = that_day else continue
    swapped =
      missing(term, one.case, other.attending[0]) + missing(term, other.case, one.attending[0])
    expect one.unspoken.size + other.unspoken.size <= swapped
  }
}
