import ./fixtures { clinic_of, matter, pair_of, student, supervisor, team_of, term_of }

// Ana and Sam have a near match with Wren, and have it already. Di and Ruth are conflicted on it.
fn doubtful_term() -> Term {
  students = [
    student("Ana", worked: ["Dell Foods"]),
    student("Ben"),
    student("Cy"),
    student("Di", worked: ["Dell"]),
  ]

  supervisors = [supervisor("Ruth", worked: ["Dell"]), supervisor("Sam", worked: ["Dell Foods"])]
  cases = [matter("Wren", parties: ["Dell"])]
  term_of(clinic_of(students, supervisors, cases), [team_of(0, 1, under: 1)])
}

test "neither a conflict nor an unanswered near match leaves a newcomer among the candidates" {
  clinic = doubtful_term().clinic
  candidates = Candidates(clinic, clinic.cases[CaseId(0)])
  expect clinic.possible_pairs().filter(pair => candidates.has_pair(pair)) == [pair_of(1, 2)]
  expect candidates.first_supervisor() is none
  expect candidates.held_back_students(clinic.possible_pairs()) == [StudentId(0)]
  expect candidates.held_back_supervisors() == [SupervisorId(1)]
}

test "those who have the case are candidates despite a near match, but not with a new partner" {
  term = doubtful_term()
  candidates = Candidates.on(term, CaseId(0))
  expect term.clinic.possible_pairs().filter(pair => candidates.has_pair(pair))
    == [pair_of(0, 1), pair_of(1, 2)]
  expect candidates.first_supervisor() == SupervisorId(1)
}
