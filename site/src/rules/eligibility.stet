// Who qualifies for a case, leaving aside whatever else they've been given. That's enough to stay
// on one. To be given one takes more, so code that gives out a case asks candidates.stet.
import time { Date }
import ./clinic { Case, Clinic, Pair, StudentId, SupervisorId }
import ./lookalikes { awaits_answer }
import ./matching { Fit }
import ./names { Name }

pub fn is_conflicted(employers: [Name], case: Case) -> Bool {
  case.parties.any(party => party.is_among(employers))
}

pub fn speaks(clinic: Clinic, pair: Pair, language: Name) -> Bool {
  language.is_among(clinic.students[pair.first].languages)
    or language.is_among(clinic.students[pair.second].languages)
}

pub fn is_free(clinic: Clinic, id: StudentId, day: Date) -> Bool {
  clinic.students.get(id) is some(student) and not student.exam_days.has(day)
}

// Returns how many of the pair have no exam that day.
pub fn free_count(clinic: Clinic, pair: Pair, day: Date) -> Int {
  Int(is_free(clinic, pair.first, day)) + Int(is_free(clinic, pair.second, day))
}

pub fn pair_qualifies(clinic: Clinic, pair: Pair, case: Case) -> Bool {
  not is_conflicted(clinic.students[pair.first].employers, case)
    and not is_conflicted(clinic.students[pair.second].employers, case)
    and case.languages.all(language => speaks(clinic, pair, language))
    and case.hearings.all(day => free_count(clinic, pair, day) > 0)
    and case.pins.students.all(pinned => pair.has(pinned))
}

pub fn supervisor_qualifies(clinic: Clinic, id: SupervisorId, case: Case) -> Bool {
  supervisor = clinic.supervisors.get(id) else return false
  not is_conflicted(supervisor.employers, case) and (case.pins.supervisor else id) == id
}

// Whether a supervisor may attend the case's hearing on a day, leaving aside other hearings.
pub fn fit_for(clinic: Clinic, id: SupervisorId, case: Case, day: Date) -> Fit {
  supervisor = clinic.supervisors.get(id) else return :barred
  if supervisor.days_away.has(day) or is_conflicted(supervisor.employers, case) { return :barred }
  if awaits_answer(clinic, supervisor.employers, case) { :if_own } else { :free }
}
