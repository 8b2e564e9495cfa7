import ./clinic { Student }
import ./drawn { doubtful_clinic, haphazard_term, pinned_clinic }
import ./fixtures { clinic_of, march, matter, pair_of, student, supervisor, team_of, term_of }

const ana = StudentId(0)
const ben = StudentId(1)

// Ana and Ben are partners with a hearing on March 2, and Cy and Di are partners with no cases.
fn term_with_wren() -> Term {
  students: List<Student> = [
    student("Ana", worked: ["Acme", "Crown"], exams: [1, 2]),
    student("Ben", worked: ["Crown"], speaks: ["Korean"], exams: [3]),
    student("Cy", worked: ["Crown"], speaks: ["Arabic"], exams: [2, 3]),
    student("Di", speaks: ["Polish"], exams: [2, 3]),
  ]

  supervisors = [supervisor("Ruth", worked: ["Bolt", "Dell"]), supervisor("Sam", worked: ["Bolt"])]
  term_of(clinic_of(students, supervisors, [matter("Wren", heard: [2])]), [team_of(0, 1)])
}

test "every blocker of a pair is listed" {
  case = matter("Lark", parties: ["Acme"], needs: ["Korean", "Arabic"], heard: [1, 2], pinned: [2])
  expect blockers(term_with_wren(), pair_of(0, 1), case)
    == [:conflict(ana), :language(Name("Arabic")), :booked(march(2)), :pinned_to(StudentId(2))]
  expect blockers(term_with_wren(), pair_of(2, 3), case)
    == [:language(Name("Korean")), :exams(march(2))]
}

test "a case that a team could take has no obstacles" {
  expect obstacles(term_with_wren(), matter("Lark", parties: ["Acme", "Dell"], heard: [1]))
    .is_empty()
}

test "all that the clinic lacks is listed at once" {
  case = matter("Lark", parties: ["Acme", "Bolt"], needs: ["Thai"], heard: [1, 3])
  expect obstacles(term_with_wren(), case)
    == [:no_speaker(Name("Thai")), :all_in_exams(march(3)), :supervisors_conflicted]
  expect obstacles(Term(Clinic {}), case) == [:too_few_students, :no_supervisors]
  expect obstacles(term_with_wren(), matter("Lark", parties: ["Crown"]))
    == [:too_many_barred([ana, ben, StudentId(2)])]
}

test "a partner's conflict bars the only speaker just while the two are pinned" {
  case = matter("Lark", parties: ["Acme"], needs: ["Korean"])
  term = term_with_wren()
  expect obstacles(term, case) == [:not_partners(pair_of(1, 2))]

  var records = copy term.clinic
  records.pin_pair(pair_of(0, 1))
  expect obstacles(term.with_records(records), case) == [:speakers_barred(Name("Korean"), [ben])]
  expect barred_by(records, ben, case) == ana
}

test "a pin that can't be kept is named" {
  case = matter("Lark", parties: ["Acme", "Dell"], pinned: [0], pinned_supervisor: 0)
  expect obstacles(term_with_wren(), case)
    == [:pinned_student_barred(ana), :pinned_supervisor_conflicted(SupervisorId(0))]
}

test "needs that can each be met, but not together, are explained" {
  term = term_with_wren()
  expect obstacles(term, matter("Lark", needs: ["Korean", "Arabic", "Polish"]))
    == [:no_two_together]
  expect obstacles(term, matter("Lark", heard: [2])) == [:pairs_booked]
  expect obstacles(Term(term.clinic), matter("Lark")) == [:not_paired_yet]
}

test "a near match is named beside whatever else would get the case staffed" {
  students = [
    student("Ana", worked: ["Acme Foods"]),
    student("Ben", speaks: ["Thai"]),
    student("Cy"),
  ]
  term = term_of(clinic_of(students, [supervisor("Ruth", worked: ["Bolt Foods"])], []), [])
  expect obstacles(term, matter("Lark", parties: ["Acme", "Bolt"], needs: ["Thai"])) == [
    :unanswered(:student(ana)),
    :not_partners(pair_of(1, 2)),
    :unanswered(:supervisor(SupervisorId(0))),
  ]
}

// The model below reads the records itself. A drawn clinic spells each name in only one way.
fn worked_for_a_party(employers: [Name], case: Case) -> Bool {
  employers.any(employer => case.parties.has(employer))
}

fn is_ruled_out(clinic: Clinic, id: StudentId, case: Case) -> Bool {
  tied = [id] + clinic.pinned_pairs.filter(pair => pair.has(id)).flat_map(pair => pair.members())
  tied.any(it => worked_for_a_party(clinic.students[it].employers, case))
}

// A drawn tie such as "Acme Foods" only looks like its party.
fn is_asked_about(clinic: Clinic, employers: [Name], case: Case) -> Bool {
  not worked_for_a_party(employers, case) and case.parties.any(party => {
    lookalike = Name("{party.text} Foods")
    employers.has(lookalike) and not clinic.told_apart.has((party, lookalike))
  })
}

fn is_held_back(clinic: Clinic, pair: Pair, case: Case) -> Bool {
  pair.members().any(id => is_asked_about(clinic, clinic.students[id].employers, case))
}

fn would_do(clinic: Clinic, pair: Pair, case: Case) -> Bool {
  students = pair.members().map(id => clinic.students[id])
  clinic.pinned_pairs.all(pinned => pinned == pair or not pinned.overlaps(pair))
    and not students.any(it => worked_for_a_party(it.employers, case))
    and case.languages.all(language => students.any(it => it.languages.has(language)))
    and case.hearings.all(day => students.any(it => not it.exam_days.has(day)))
    and case.pins.students.all(id => pair.has(id))
}

// Whether the sentence that the page shows for an obstacle is true.
fn is_so(term: Term, case: Case, obstacle: Obstacle) -> Bool {
  clinic = term.clinic
  everyone = clinic.students.keys()
  clear = everyone.filter(id => not is_ruled_out(clinic, id, case))
  qualified = everyone
    .flat_map(one => everyone.filter(it => it != one).map(other => Pair.between(one, other)))
    .filter(pair => would_do(clinic, pair, case))
  able = qualified.filter(pair => not is_held_back(clinic, pair, case))

  match obstacle {
    :no_supervisors => clinic.supervisors.is_empty()
    :supervisors_conflicted =>
      clinic.supervisors.all((_, it) => worked_for_a_party(it.employers, case))
    :pinned_supervisor_conflicted(id) =>
      case.pins.supervisor == id and worked_for_a_party(clinic.supervisors[id].employers, case)
    :too_few_students => everyone.size < 2
    :too_many_barred(ids) => clear.size < 2 and ids == everyone.filter(id => not clear.has(id))
    :pinned_student_barred(id) => case.pins.students.has(id) and not clear.has(id)
    :no_speaker(language) => case.languages.has(language)
      and not clinic.students.any((_, it) => it.languages.has(language))
    :speakers_barred(language, ids) => case.languages.has(language)
      and ids == everyone.filter(id => clinic.students[id].languages.has(language))
      and not ids.any(id => clear.has(id))
    :all_in_exams(day) =>
      case.hearings.has(day) and clear.all(id => clinic.students[id].exam_days.has(day))
    :no_two_together => qualified.is_empty()
    :not_paired_yet => able.any(pair => not term.pairs.any(other => other.overlaps(pair)))
    :not_partners(pair) => able.has(pair) and not able.any(it => term.pairs.has(it))
    :pairs_booked => able.any(pair => term.pairs.has(pair))
      and term.pairs.all(pair => not term.can_take(pair, case) or is_held_back(clinic, pair, case))
    :unanswered(:student(id)) => is_asked_about(clinic, clinic.students[id].employers, case)
      and qualified.any(pair => pair.has(id))
    :unanswered(:supervisor(id)) => is_asked_about(clinic, clinic.supervisors[id].employers, case)
      and (case.pins.supervisor else id) == id
  }
}

test "each obstacle that's named is real" (seed: u32, is_paired: Bool, has_doubts: Bool) {
  records = if has_doubts { doubtful_clinic(seed) } else { pinned_clinic(seed) }
  term = if is_paired { haphazard_term(records, seed) } else { Term(records) }
  for id in term.open_cases() {
    case = records.cases[id]
    expect obstacles(term, case).filter(obstacle => not is_so(term, case, obstacle)) == []
  }
}
