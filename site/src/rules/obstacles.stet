// Why a case is open: what stops each pair from taking it, and what that comes to overall.
import time { Date }
import ./candidates { Candidates }
import ./clinic { Case, Clinic, Pair, StudentId, SupervisorId }
import ./eligibility { free_count, is_conflicted, is_free, speaks, supervisor_qualifies }
import ./lookalikes { awaits_answer }
import ./names { Name }
import ./people { PersonId }
import ./promises { is_unanswered, neither_is_unanswered }
import ./term { Term }

// Something that stops one pair from taking a case.
pub type Blocker =
  | conflict(StudentId)
  | unanswered(StudentId)
  | language(Name)
  | exams(Date)
  | booked(Date)
  | pinned_to(StudentId)

pub fn blockers(term: Term, pair: Pair, case: Case) -> List<Blocker> {
  require term.pairs.has(pair)
  claim result.is_empty()
    == (term.can_take(pair, case) and neither_is_unanswered(term.clinic, pair, case))

  clinic = term.clinic
  conflicted = pair.members().filter(id => is_conflicted(clinic.students[id].employers, case))
  awaited = pair.members().filter(id => awaits_answer(clinic, clinic.students[id].employers, case))
  unspoken = case.languages.filter(language => not speaks(clinic, pair, language))
  missed = case.hearings.filter(day => not term.has_student_to_spare(pair, day))
  left_out = case.pins.students.filter(id => not pair.has(id))

  conflicted.map(id => Blocker.conflict(id))
    + awaited.map(id => Blocker.unanswered(id))
    + unspoken.map(language => Blocker.language(language))
    + missed.map(day => if free_count(clinic, pair, day) == 0 {
      Blocker.exams(day)
    } else {
      Blocker.booked(day)
    })
    + left_out.map(id => Blocker.pinned_to(id))
}

// Something that stops the whole clinic from staffing a case. A student is barred by a conflict of
// their own or of their pinned partner's, since no rerun can get round either.
pub type Obstacle =
  | no_supervisors
  | supervisors_conflicted
  | pinned_supervisor_conflicted(SupervisorId)
  | too_few_students
  | too_many_barred(List<StudentId>)
  | pinned_student_barred(StudentId)
  | no_speaker(Name)
  | speakers_barred(Name, List<StudentId>)
  | all_in_exams(Date)
  | no_two_together
  | not_paired_yet
  | not_partners(Pair)  // These two qualify, but at least one has another partner.
  | pairs_booked
  | unanswered(PersonId)  // This person would qualify, but for a near match.

// Lists what keeps an open case from being staffed. That's empty only if a team could take it now.
pub fn obstacles(term: Term, case: Case) -> List<Obstacle> {
  spec has_pair = any pair in term.pairs {
    term.can_take(pair, case) and neither_is_unanswered(term.clinic, pair, case)
  }

  spec has_supervisor = any id, _ in term.clinic.supervisors {
    supervisor_qualifies(term.clinic, id, case)
      and not is_unanswered(term.clinic, :supervisor(id), case)
  }

  claim result.is_empty() == (has_pair and has_supervisor)

  candidates = Candidates(term.clinic, case)
  var found = List<Obstacle>()
  if candidates.first_pair_in(term) is none {
    found = roster_obstacles(term.clinic, case)
    if found.is_empty() { found = pairing_obstacles(term, candidates) }
  }

  found + supervisor_obstacles(term.clinic, case, candidates)
}

fn supervisor_obstacles(clinic: Clinic, case: Case, candidates: Candidates) -> List<Obstacle> {
  if candidates.first_supervisor() is not none { return [] }

  held_back = candidates.held_back_supervisors()
  if not held_back.is_empty() {
    return held_back.map(id => Obstacle.unanswered(:supervisor(id)))
  }

  if clinic.supervisors.is_empty() { return [:no_supervisors] }
  pinned = case.pins.supervisor else return [:supervisors_conflicted]
  [:pinned_supervisor_conflicted(pinned)]
}

// Returns whose conflict bars a student from a case: their own, or else their pinned partner's.
pub fn barred_by(clinic: Clinic, student: StudentId, case: Case) -> StudentId? {
  if is_conflicted(clinic.students[student].employers, case) { return student }
  partner = try clinic.pinned_partner(student)
  if is_conflicted(clinic.students[partner].employers, case) { partner } else { none }
}

// Returns what the students lack, however they're paired.
fn roster_obstacles(clinic: Clinic, case: Case) -> List<Obstacle> {
  if clinic.students.size < 2 { return [:too_few_students] }

  everyone = clinic.students.keys()
  barred = everyone.filter(id => barred_by(clinic, id, case) is not none)
  clear = everyone.filter(id => not barred.has(id))
  var found =
    case.pins.students.filter(id => barred.has(id)).map(id => Obstacle.pinned_student_barred(id))
  if clear.size < 2 { found.push(:too_many_barred(barred)) }

  for language in case.languages {
    speakers = everyone.filter(id => language.is_among(clinic.students[id].languages))
    if speakers.is_empty() {
      found.push(:no_speaker(language))
    } else if speakers.all(id => barred.has(id)) {
      found.push(:speakers_barred(language, speakers))
    }
  }

  for day in case.hearings {
    if not clear.is_empty() and not clear.any(id => is_free(clinic, id, day)) {
      found.push(:all_in_exams(day))
    }
  }

  found
}

// Explains a case that none of the present pairs can take, though the students have all it needs.
fn pairing_obstacles(term: Term, candidates: Candidates) -> List<Obstacle> {
  claim not result.is_empty()

  possible = term.clinic.possible_pairs()
  able = possible.filter(pair => candidates.has_pair(pair))
  var found = candidates.held_back_students(possible).map(id => Obstacle.unanswered(:student(id)))
  if found.is_empty() or not able.is_empty() { found.push(pairing_obstacle(term, able)) }
  found
}

// `able` are the pairs that could be formed for the case, and that nothing holds back.
fn pairing_obstacle(term: Term, able: [Pair]) -> Obstacle {
  if able.any(pair => term.pairs.has(pair)) { return :pairs_booked }
  easiest = able.min_by(pair => term.pairs.count(other => other.overlaps(pair)))
    else return :no_two_together
  if term.pairs.any(other => other.overlaps(easiest)) {
    :not_partners(easiest)
  } else {
    :not_paired_yet
  }
}
