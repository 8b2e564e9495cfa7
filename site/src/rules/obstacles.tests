import ./clinic { Student }
import ./fixtures { clinic_of, march, matter, pair_of, student, supervisor, team_of, term_of }

const ana = StudentId(0)
const ben = StudentId(1)

// Ana and Ben are partners with a hearing on March 2, and Cy and Di are partners with no cases.
fn busy_term() -> Term {
  students: List<Student> = [
    student("Ana", worked: ["Acme", "Crown"], exams: [1, 2]),
    student("Ben", worked: ["Crown"], speaks: ["Korean"], exams: [3]),
    student("Cy", worked: ["Crown"], speaks: ["Arabic"], exams: [2, 3]),
    student("Di", speaks: ["Polish"], exams: [2, 3]),
  ]

  supervisors = [supervisor("Ruth", worked: ["Bolt", "Dell"]), supervisor("Sam", worked: ["Bolt"])]
  term_of(clinic_of(students, supervisors, [matter("Wren", heard: [2])]), [team_of(0, 1)])
}

test "every blocker of a pair is listed" {
  case = matter("Lark", parties: ["Acme"], needs: ["Korean", "Arabic"], heard: [1, 2], pinned: [2])
  expect blockers(busy_term(), pair_of(0, 1), case)
    == [:conflict(ana), :language(Name("Arabic")), :booked(march(2)), :pinned_to(StudentId(2))]
  expect blockers(busy_term(), pair_of(2, 3), case) == [:language(Name("Korean")), :exams(march(2))]
}

test "a case that a team could take has no obstacles" {
  expect obstacles(busy_term(), matter("Lark", parties: ["Acme", "Dell"], heard: [1])).is_empty()
}

test "all that the clinic lacks is listed at once" {
  case = matter("Lark", parties: ["Acme", "Bolt"], needs: ["Thai"], heard: [1, 3])
  expect obstacles(busy_term(), case)
    == [:no_speaker(Name("Thai")), :all_in_exams(march(3)), :supervisors_conflicted]
  expect obstacles(Term(Clinic {}), case) == [:too_few_students, :no_supervisors]
  expect obstacles(busy_term(), matter("Lark", parties: ["Crown"]))
    == [:too_many_barred([ana, ben, StudentId(2)])]
}

test "a partner's conflict bars the only speaker just while the two are pinned" {
  case = matter("Lark", parties: ["Acme"], needs: ["Korean"])
  term = busy_term()
  expect obstacles(term, case) == [:not_partners(pair_of(1, 2))]

  var records = copy term.clinic
  records.pin_pair(pair_of(0, 1))
  expect obstacles(term.with_records(records), case) == [:speakers_barred(Name("Korean"), [ben])]
  expect barred_by(records, ben, case) == ana
}

test "a pin that can't be kept is named" {
  case = matter("Lark", parties: ["Acme", "Dell"], pinned: [0], pinned_supervisor: 0)
  expect obstacles(busy_term(), case)
    == [:pinned_student_barred(ana), :pinned_supervisor_conflicted(SupervisorId(0))]
}

test "needs that can each be met, but not together, are explained" {
  term = busy_term()
  expect obstacles(term, matter("Lark", needs: ["Korean", "Arabic", "Polish"]))
    == [:no_two_together]
  expect obstacles(term, matter("Lark", heard: [2])) == [:pairs_booked]
  expect obstacles(Term(term.clinic), matter("Lark")) == [:not_paired_yet]
}
