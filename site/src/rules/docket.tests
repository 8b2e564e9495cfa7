import ./fixtures { clinic_of, matter, student, supervisor, team_of, term_of }

type Day = Int where 1 <= it <= 6

test "a staffed hearing has someone, who has no exam and no other hearing that day" (
  exams: (Day, Day),
  hearing_days: List<(Day, Day)>,
) {
  students = [student("Ana", speaks: ["Thai"], exams: [exams.0]), student("Ben", exams: [exams.1])]
  cases = hearing_days.map(((one, other)) => matter("Wren", needs: ["Thai"], heard: [one, other]))
  term = term_of(clinic_of(students, [supervisor("Ruth")], cases), cases.map(_ => team_of(0, 1)))
  listed = hearings(term)
  for hearing in listed {
    expect hearing.attending.is_empty() == not term.teams.has(hearing.case)
    others = listed.filter(other => other.day == hearing.day and other.case != hearing.case)
    for id in hearing.attending {
      expect not term.clinic.students[id].exam_days.has(hearing.day)
      expect not others.any(other => other.attending.has(id))
    }
  }
}

test "partners who split up send the speaker to the case that needs them" {
  students = [student("Ana"), student("Ben", speaks: ["Thai"])]
  cases = [matter("Wren", needs: ["Thai"], heard: [1]), matter("Lark", heard: [1])]
  term = term_of(clinic_of(students, [supervisor("Ruth")], cases), [team_of(0, 1), team_of(0, 1)])
  expect hearings(term).flat_map(hearing => hearing.attending) == [StudentId(1), StudentId(0)]
}
