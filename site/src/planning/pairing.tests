import ../rules/clinic { Case, Clinic, Student }
import ../rules/fixtures {
  clinic_of, matter, numbered_students, pair_of, student, supervisor, team_of, term_of,
}

fn with_ruth(students: [Student], cases: [Case]) -> Clinic {
  clinic_of(students, [supervisor("Ruth")], cases)
}

fn holders_in(term: Term) -> List<Pair?> {
  pairing = choose_pairs(term, 500)
  term.clinic.cases.keys().map(id => pairing.holders.get(id))
}

test "students are paired so that their languages and free days cover a case" {
  students = [
    student("Ana", speaks: ["Thai"], exams: [1]),
    student("Ben", speaks: ["Urdu"], exams: [1]),
    student("Cy", worked: ["Acme"], speaks: ["Urdu"]),
    student("Di"),
    student("Ed", speaks: ["Urdu"]),
  ]

  case = matter("Wren", parties: ["Acme"], needs: ["Thai", "Urdu"], heard: [1])
  expect holders_in(Term(with_ruth(students, [case]))) == [pair_of(0, 4)]
}

test "hours are evened out where placing the longest case first wouldn't do it" {
  cases = [30, 30, 20, 20, 20].map(hours => matter("Wren", hours: hours))
  holders = holders_in(Term(with_ruth(numbered_students(4), cases)))
  expect holders.map(pair => pair == holders[0]) == [true, true, false, false, false]
}

test "a rerun leaves teams alone for a small gain, and moves a case for a large one" {
  teams = [team_of(0, 1), team_of(0, 1), team_of(2, 3), team_of(2, 3)]
  close =
    with_ruth(numbered_students(4), [42, 42, 40, 40].map(hours => matter("Wren", hours: hours)))
  expect holders_in(term_of(close, teams))
    == [pair_of(0, 1), pair_of(0, 1), pair_of(2, 3), pair_of(2, 3)]

  far = with_ruth(numbered_students(4), [60, 40, 10, 10].map(hours => matter("Wren", hours: hours)))
  expect holders_in(term_of(far, teams))
    == [pair_of(0, 1), pair_of(2, 3), pair_of(2, 3), pair_of(2, 3)]
}

test "a staffed case gives way to a pinned one, but not to two new ones" {
  students = [student("Ana", exams: [1, 2]), student("Ben")]
  var cases = [
    matter("Wren", heard: [1, 2]),
    matter("Lark", heard: [1]),
    matter("Kite", heard: [2]),
  ]
  expect holders_in(term_of(with_ruth(students, cases), [team_of(0, 1)]))
    == [pair_of(0, 1), none, none]

  cases[1] = matter("Lark", heard: [1], pinned: [0])
  expect holders_in(term_of(with_ruth(students, cases), [team_of(0, 1)]))
    == [none, pair_of(0, 1), pair_of(0, 1)]
}

test "a clinic with no cases is still paired, and one with no pairs staffs nothing" {
  expect choose_pairs(Term(with_ruth(numbered_students(5), [])), 500).pairs.size == 2
  expect holders_in(Term(with_ruth(numbered_students(each(0, 1)), [matter("Wren")]))) == [none]
}

test "a pinned case keeps its team, even if that keeps two other pinned cases open" {
  students = [student("Ana", exams: [1, 2]), student("Ben")]
  hearings: List<List<Int>> = [[1, 2], [1], [2]]
  cases = hearings.map(days => matter("Wren", heard: days, pinned: [0, 1]))
  term = term_of(with_ruth(students, cases), [team_of(0, 1)])
  expect holders_in(each(term, term.pinned_part())) == [pair_of(0, 1), none, none]
}
