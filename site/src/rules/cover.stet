// Which supervisor attends each hearing. That follows from the term, and isn't saved.
import time { Date }
import ./clinic { CaseId, Clinic, SupervisorId }
import ./eligibility { fit_for, is_conflicted }
import ./lookalikes { awaits_answer }
import ./matching { Fit }
import ./promises
import ./term { Choice, Term }

// Who attends the hearing of each case on one day. A case that has nobody has no entry.
pub type Attendance = Map<CaseId, SupervisorId>

pub data Cover { days: Map<Date, Attendance> }

pub fn Cover.new(term: Term) -> Cover {
  claim every day: Date { promises.is_best_attendance(term, day, result.on(day)) }

  var days = Map<Date, Attendance>()
  for (_, day) in staffed_hearings(term) {
    if not days.has(day) { days[day] = attendance_on(term, day) }
  }

  Cover { days }
}

pub fn Cover.on(self, day: Date) -> Attendance { @days.get(day) else Map() }
pub fn Cover.at(self, id: CaseId, day: Date) -> SupervisorId? { @days.get(day)?.get(id) }

pub fn Cover.attended_by(self, who: SupervisorId, day: Date) -> CaseId? {
  @on(day).keys().first_where(id => @at(id, day) == who)
}

// Returns the hearings of staffed cases that no supervisor attends.
pub fn Cover.gaps(self, term: Term) -> List<(CaseId, Date)> {
  claim every id: CaseId {
    every day: Date {
      result.has((id, day))
        == (term.teams.has(id) and term.clinic.cases[id].hearings.has(day) and @at(id, day) is none)
    }
  }

  staffed_hearings(term).filter(((id, day)) => @at(id, day) is none)
}

pub fn staffed_hearings(term: Term) -> List<(CaseId, Date)> {
  claim every id: CaseId {
    every day: Date {
      result.has((id, day)) == (term.teams.has(id) and term.clinic.cases[id].hearings.has(day))
    }
  }

  term.teams.keys().flat_map(id => term.clinic.cases[id].hearings.map(day => (id, day)))
}

// Ties go by the order in which the cases and supervisors were entered, which a reload keeps.
pub fn attendance_on(term: Term, day: Date) -> Attendance {
  claim promises.is_best_attendance(term, day, result)

  clinic = term.clinic
  supervisors = clinic.supervisors.keys()
  heard =
    clinic.cases.keys().filter(id => term.teams.has(id) and clinic.cases[id].hearings.has(day))
  fits = heard.map(id => fits_for(clinic, term.choices, id, day))
  owners = heard.map(
    id => supervisors.find(term.teams[id].supervisor)
      else panic("a team's supervisor is in the clinic")
  )

  var attending: Attendance = Map()
  for at, seat in matching.best(fits, owners, supervisors.size) {
    if seat is some(position) { attending[heard[at]] = supervisors[position] }
  }

  attending
}

// Returns whether each supervisor may attend a hearing. A choice bars everyone else from its
// hearing, and its supervisor from the day's others, so the two are always put together.
pub fn fits_for(clinic: Clinic, choices: [Choice], id: CaseId, day: Date) -> List<Fit> {
  clinic.supervisors.keys().map(supervisor => {
    is_ruled_out = choices.any(it => it.clashes_with(Choice { case: id, day, supervisor }))
    if is_ruled_out { Fit.barred } else { fit_for(clinic, supervisor, clinic.cases[id], day) }
  })
}

// Why a supervisor isn't at a hearing that has nobody.
pub type Excuse = away | conflicted | unanswered | elsewhere(CaseId)

pub fn Cover.excuse(self, term: Term, id: CaseId, day: Date, supervisor: SupervisorId) -> Excuse {
  claim match result {
    :away => term.clinic.supervisors[supervisor].days_away.has(day)
    :conflicted => promises.is_conflicted_on(term.clinic, :supervisor(supervisor), id)
    :unanswered =>
      promises.is_unanswered(term.clinic, :supervisor(supervisor), term.clinic.cases[id])
    :elsewhere(other) => @at(other, day) == supervisor
  }

  (person, case) = (term.clinic.supervisors[supervisor], term.clinic.cases[id])
  if person.days_away.has(day) { return :away }
  if is_conflicted(person.employers, case) { return :conflicted }
  if supervisor != term.teams[id].supervisor
      and awaits_answer(term.clinic, person.employers, case) {
    return :unanswered
  }

  :elsewhere(
    @attended_by(supervisor, day) else panic("a supervisor who could attend isn't left idle")
  )
}
