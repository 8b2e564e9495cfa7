import ./fixtures { clinic_of, matter, student, supervisor, team_of, term_of }

test "a conflict that needs a screen comes before one whose case is open" {
  students = [student("Ana", worked: ["Acme"]), student("Ben"), student("Cy"), student("Di")]
  cases = [matter("Wren", parties: ["Acme"]), matter("Lark", parties: ["Acme"]), matter("Kite")]
  records = clinic_of(students, [supervisor("Ruth")], cases)
  term = term_of(records, [team_of(0, 1), team_of(2, 3), team_of(0, 1)])
  found = follow_all(term, Cover(term))
  expect found.map(trail => (trail.case, trail.needs_screen()))
    == [(CaseId(1), true), (CaseId(0), false)]
}
