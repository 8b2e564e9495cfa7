import ./fixtures { clinic_of, four_students, matter, pair_of, supervisor, team_of, term_of }

test "each kind of change is found, and a team that stays isn't listed" {
  students = four_students()
  cases = ["Wren", "Lark", "Kite"].map(name => matter(name))
  records = clinic_of(students, [supervisor("Ruth"), supervisor("Sam")], cases)
  before = term_of(records, [team_of(0, 1), team_of(0, 1)])
  after = term_of(records, [team_of(0, 1), team_of(2, 3, under: 1), team_of(2, 3)])
  (wren, lark, kite) = (CaseId(0), CaseId(1), CaseId(2))

  expect between(before, after) == [
    :moved(lark, pair_of(2, 3)),
    :handed_over(lark, SupervisorId(1)),
    :staffed(kite, team_of(2, 3)),
  ]
  expect between(before, Term(records))
    == [:parted(pair_of(0, 1)), :parted(pair_of(2, 3)), :opened(wren), :opened(lark)]
  expect between(Term(records), term_of(records, []))
    == [:paired(pair_of(0, 1)), :paired(pair_of(2, 3))]
}
