import ../rules/fixtures {
  clinic_of, four_students, march, matter, pair_of, supervisor, team_of, term_of,
}

// Gives out the last case, and returns its supervisor's name.
fn given_to(term: Term) -> Text? {
  id = CaseId(term.clinic.cases.size - 1)
  next = try give(term, Cover(term), id, pair_of(2, 3))
  next.clinic.supervisors[next.teams[id].supervisor].name
}

// On March 2 Ruth is away, and Sam stands in for her. Tom has the most hours.
test "whoever is free is preferred, then a stand-in whom she didn't choose, then the fewest hours" {
  students = four_students()
  supervisors = [
    supervisor("Ruth", away: [2]),
    supervisor("Sam"),
    supervisor("Tom", worked: ["Dell"]),
  ]
  cases = [
    matter("Wren", parties: ["Dell"], heard: [2]),
    matter("Lark", hours: 20),
    matter("Tern", hours: 30),
    matter("Kite", heard: [2]),
  ]

  var records = clinic_of(students, supervisors, cases)
  teams = [team_of(0, 1), team_of(0, 1, under: 1), team_of(0, 1, under: 2)]
  expect given_to(term_of(records, teams)) == "Tom"
  records.supervisors[SupervisorId(2)].days_away = [march(2)]
  expect given_to(term_of(records, teams)) == "Sam"
  expect given_to(term_of(records, teams).choosing(CaseId(0), march(2), SupervisorId(1))) == "Ruth"
}
