import ./clinic { Student }
import ./drawn { haphazard_term, pinned_clinic }
import ./fixtures {
  clinic_of, march, matter, open_names, pair_of, student, supervisor, team_of, term_of,
}

fn is_staffed(first: Student, second: Student, case: Case) -> Bool {
  records = clinic_of([first, second], [supervisor("Ruth", worked: ["Bolt"])], [case])
  open_names(term_of(records, [team_of(0, 1)])).is_empty()
}

test "a conflict of either partner or of the supervisor keeps a case open" {
  (ana, ben) = (student("Ana", worked: ["ACME Inc."]), student("Ben"))
  expect is_staffed(ana, ben, matter("Wren", parties: ["Crown"]))
  expect not is_staffed(ana, ben, matter("Wren", parties: ["Crown", "Acme"]))
  expect not is_staffed(ben, ana, matter("Wren", parties: ["Crown", "Acme"]))
  expect not is_staffed(ana, ben, matter("Wren", parties: ["Bolt"]))
}

test "a pin doesn't override a conflict" {
  case = matter("Wren", parties: ["Acme"], pinned: [0, 1])
  expect not is_staffed(student("Ana", worked: ["Acme"]), student("Ben"), case)
}

test "partners can share a case's languages and hearings between them" {
  ana = student("Ana", speaks: ["spanish"], exams: [1, 3])
  ben = student("Ben", speaks: ["Arabic"], exams: [2, 3])
  expect is_staffed(ana, ben, matter("Wren", needs: ["Spanish", "Arabic"], heard: [2, 1]))
  expect not is_staffed(ana, ben, matter("Wren", needs: ["Spanish", "Korean"]))
  expect not is_staffed(ana, ben, matter("Wren", heard: [1, 3]))
}

fn one_pair_with(cases: [Case]) -> Term {
  records = clinic_of([student("Ana", exams: [2]), student("Ben")], [supervisor("Ruth")], cases)
  term_of(records, cases.map(_ => team_of(0, 1)))
}

test "each hearing on a day needs a student of its own" {
  names = ["Wren", "Lark", "Kite"]
  expect open_names(one_pair_with(names.map(name => matter(name, heard: [1])))) == ["Kite"]
  expect open_names(one_pair_with(names.map(name => matter(name, heard: [2])))) == ["Lark", "Kite"]
}

test "when an edit makes two hearings clash, the edited case opens unless it's pinned" {
  term = one_pair_with([matter("Wren"), matter("Lark", heard: [2])])
  var records = copy term.clinic
  records.cases[CaseId(0)].hearings = [march(2)]
  expect open_names(term.with_records(records)) == ["Wren"]
  records.cases[CaseId(0)].pins.students = [StudentId(1)]
  expect open_names(term.with_records(records)) == ["Lark"]
}

test "pinning new partners forms their pair, and opens the cases of the pairs that they leave" {
  students = ["Ana", "Ben", "Cy", "Di", "Ed", "Flo"].map(name => student(name))
  var records = clinic_of(students, [supervisor("Ruth")], [matter("Wren"), matter("Lark")])
  term = term_of(records, [team_of(0, 1), team_of(4, 5)])
  records.pin_pair(pair_of(1, 2))
  expect term.with_records(records).pairs == [pair_of(1, 2), pair_of(4, 5)]
  expect open_names(term.with_records(records)) == ["Wren"]
}

test "a saved term reads back, but a conflict that was edited into it opens the case" {
  students = [student("Ana", worked: ["Acme"]), student("Ben")]
  records = clinic_of(students, [supervisor("Ruth")], [matter("Wren", parties: ["Bolt"])])
  term = term_of(records, [team_of(0, 1)])
  saved = json.encode(term)
  expect json.decode<Term>(saved) == term and open_names(term).is_empty()
  expect open_names(json.decode<Term>(saved.replace("Bolt", "acme"))) == ["Wren"]
}

test "a saved term loses pins that contradict each other or name nobody" {
  students = ["Ana", "Ben", "Cy"].map(name => student(name))
  var clinic = clinic_of(students, [], [matter("Wren", pinned: [0, 7], pinned_supervisor: 7)])
  clinic.pinned_pairs = [pair_of(0, 1), pair_of(1, 2), pair_of(7, 8)]
  term = Term.from_stand_in(SavedTerm { clinic, plan: Plan {} })
  expect term?.pairs == [pair_of(1, 2)]
  expect term?.clinic.cases.values() == [matter("Wren", pinned: [0])]
}

test "a hearing that a file lists twice is one hearing" {
  records = clinic_of([], [], [matter("Wren", heard: [4, 2, 4, 4])])
  term = Term.from_stand_in(SavedTerm { clinic: records, plan: Plan {} })
  expect term?.clinic.cases.values() == [matter("Wren", heard: [4, 2])]
}

test "an edit can't leave a pin on someone who has gone" {
  term = one_pair_with([matter("Wren", pinned: [0, 1], pinned_supervisor: 0)])
  var records = copy term.clinic
  records.pin_pair(pair_of(0, 1))
  _ = records.students.swap_remove(StudentId(0))
  records.supervisors.clear()
  edited = term.with_records(records).clinic
  expect edited.pinned_pairs == [] and edited.cases.values() == [matter("Wren", pinned: [1])]
}

test "after an edit, a pinned case keeps its team if it would with no unpinned case in the way" (
  seed: u32,
  new_hearings: [Bool; 5],
) {
  term = haphazard_term(pinned_clinic(seed), seed)
  var records = copy term.clinic
  for id, edit case in records.cases {
    if new_hearings[Int(id)] { case.hearings = [march(1 + Int(seed) % 4)] }
  }

  edited = term.with_records(records)
  records.cases.retain((_, case) => case.pins != Pins {})
  expect edited.teams.filter((id, _) => records.cases.has(id)) == term.with_records(records).teams
}

test "a saved term loses choices that break a rule or clash with an earlier one" {
  supervisors = [supervisor("Ruth"), supervisor("Sam", worked: ["Acme"], away: [3])]
  cases = [
    matter("Wren", heard: [2, 3]),
    matter("Kite", parties: ["Acme"], heard: [2, 4]),
    matter("Tern", heard: [5]),
  ]
  records = clinic_of([student("Ana"), student("Ben")], supervisors, cases)
  term = term_of(records, [team_of(0, 1), team_of(0, 1)])
  choices = [
    (1, 4, 1), (0, 3, 1), (0, 9, 0), (2, 5, 0), (7, 2, 0), (0, 3, 7),  // None of these is allowed.
    (0, 2, 0), (0, 2, 0), (0, 2, 1), (1, 2, 0), (1, 4, 0),
  ].map(((id, day, who)) => Choice {
    case: CaseId(id),
    day: march(day),
    supervisor: SupervisorId(who),
  })

  loaded = Term.from_stand_in(SavedTerm { ..term.stand_in(), choices })
  expect loaded?.choices == [choices[6], choices[10]] and loaded?.teams == term.teams
}
