// Which supervisor attends each hearing. That follows from the term, and isn't saved.
import time { Date }
import ./clinic { CaseId, Clinic, SupervisorId }
import ./eligibility { fit_for, is_conflicted }
import ./lookalikes { awaits_answer }
import ./matching { Fit }
import ./promises
import ./term { Choice, Term }

// Who attends the hearing of each case on one day. A case that has nobody has no entry.
pub type Attendance = Map<CaseId, SupervisorId>

pub data Cover { days: Map<Date, Attendance> }

pub fn Cover.new(term: Term) -> Cover {
  claim every day: Date { promises.is_best_attendance(term, day, result.on(day)) }

  var days = Map<Date, Attendance>()
  for (_, day) in staffed_hearings(term) {
    invariant every it, attending in days { promises.is_best_attendance(term, it, attending) }

    if not days.has(day) { days[day] = attendance_on(term, day) }
  }

  prove every day: Date {
    every id: CaseId {
      days.has(day) or not (term.teams.has(id) and term.clinic.cases[id].hearings.has(day))
    }
  }

  Cover { days }
}

pub fn Cover.on(self, day: Date) -> Attendance { @days.get(day) else Map() }
pub fn Cover.at(self, id: CaseId, day: Date) -> SupervisorId? { @days.get(day)?.get(id) }

pub fn Cover.attended_by(self, who: SupervisorId, day: Date) -> CaseId? {
  @on(day).keys().first_where(id => @at(id, day) == who)
}

// Returns the hearings of staffed cases that no supervisor attends.
pub fn Cover.gaps(self, term: Term) -> List<(CaseId, Date)> {
  claim every id: CaseId {
    every day: Date {
      result.has((id, day))
        == (term.teams.has(id) and term.clinic.cases[id].hearings.has(day) and @at(id, day) is none)
    }
  }

  staffed_hearings(term).filter(((id, day)) => @at(id, day) is none)
}

pub fn staffed_hearings(term: Term) -> List<(CaseId, Date)> {
  claim every id: CaseId {
    every day: Date {
      result.has((id, day)) == (term.teams.has(id) and term.clinic.cases[id].hearings.has(day))
    }
  }

  term.teams.keys().flat_map(id => term.clinic.cases[id].hearings.map(day => (id, day)))
}

// Ties go by the order in which the cases and supervisors were entered, which a reload keeps.
pub fn attendance_on(term: Term, day: Date) -> Attendance {
  claim promises.is_best_attendance(term, day, result)

  clinic = term.clinic
  supervisors = clinic.supervisors.keys()
  heard =
    clinic.cases.keys().filter(id => term.teams.has(id) and clinic.cases[id].hearings.has(day))
  fits = heard.map(id => fits_for(clinic, term.choices, id, day))
  owners = heard.map(
    id => supervisors.find(term.teams[id].supervisor)
      else panic("a team's supervisor is in the clinic")
  )

  prove every at, id in heard { is_row_of(term, day, id, supervisors, fits[at], owners[at]) } by {
    makes_a_row(term, day, id, supervisors, fits[at], owners[at])
  }

  seats = matching.best(fits, owners, supervisors.size)
  attending = by_name(heard, supervisors, seats)
  prove is_table_of(term, day, heard, supervisors, fits, owners)
  proof is_sound(term, day, heard, supervisors, fits, owners, seats, attending)
  proof counts_agree(term, day, heard, supervisors, fits, owners, seats, attending)
  prove every other: Attendance {
    if promises.is_sound_attendance(term, day, other) {
      other.size <= attending.size
        and if other.size == attending.size {
          promises.with_own_supervisor(term, other) <= promises.with_own_supervisor(term, attending)
        }
    }
  } by {
    spec other_seats = heard.map(id => seat_of(supervisors, other.get(id)))
    can_be_seated(term, day, heard, supervisors, fits, owners, other_seats, other)
    counts_agree(term, day, heard, supervisors, fits, owners, other_seats, other)
    prove matching.is_as_good(owners, seats, other_seats)
  }

  attending
}

fn by_name(heard: [CaseId], supervisors: [SupervisorId], seats: [Int?]) -> Attendance {
  proved require heard.all_distinct(id => id) and seats.size == heard.size
  claim says_the_same(heard, supervisors, seats, result)

  var attending: Attendance = Map()
  for at, seat in seats {
    invariant says_the_same(heard[..at], supervisors, seats[..at], attending)

    if seat is some(position) { attending[heard[at]] = supervisors[position] }
  }

  attending
}

// Returns whether each supervisor may attend a hearing. A choice bars everyone else from its
// hearing, and its supervisor from the day's others, so the two are always put together.
pub fn fits_for(clinic: Clinic, choices: [Choice], id: CaseId, day: Date) -> List<Fit> {
  require clinic.cases.has(id)
  claim result.size == clinic.supervisors.size and every at, who in clinic.supervisors.keys() {
    is_fit_of(clinic, choices, id, day, who, result[at])
  }

  clinic.supervisors.keys().map(supervisor => {
    is_ruled_out = choices.any(it => it.clashes_with(Choice { case: id, day, supervisor }))
    if is_ruled_out { Fit.barred } else { fit_for(clinic, supervisor, clinic.cases[id], day) }
  })
}

// Why a supervisor isn't at a hearing that has nobody.
pub type Excuse = away | conflicted | unanswered | elsewhere(CaseId)

pub fn Cover.excuse(self, term: Term, id: CaseId, day: Date, supervisor: SupervisorId) -> Excuse {
  claim match result {
    :away => term.clinic.supervisors[supervisor].days_away.has(day)
    :conflicted => promises.is_conflicted_on(term.clinic, :supervisor(supervisor), id)
    :unanswered =>
      promises.is_unanswered(term.clinic, :supervisor(supervisor), term.clinic.cases[id])
    :elsewhere(other) => @at(other, day) == supervisor
  }

  (person, case) = (term.clinic.supervisors[supervisor], term.clinic.cases[id])
  if person.days_away.has(day) { return :away }
  if is_conflicted(person.employers, case) { return :conflicted }
  if supervisor != term.teams[id].supervisor
      and awaits_answer(term.clinic, person.employers, case) {
    return :unanswered
  }

  :elsewhere(
    @attended_by(supervisor, day) else panic("a supervisor who could attend isn't left idle")
  )
}

// The rest shows that the best seating by position is the best attendance by name.

spec fn seat_of(supervisors: [SupervisorId], who: SupervisorId?) -> Int? {
  id = who else return none
  supervisors.find(id)
}

spec fn says_the_same(
  heard: [CaseId],
  supervisors: [SupervisorId],
  seats: [Int?],
  attending: Attendance,
) -> Bool {
  seats.size == heard.size
    and (every id, _ in attending { heard.has(id) })
    and every at, seat in seats {
      if seat is some(position) {
        0 <= position < supervisors.size and attending.get(heard[at]) == supervisors[position]
      } else {
        not attending.has(heard[at])
      }
    }
}

// The rules allow the supervisor at the hearing, and no choice stands in the way.
spec fn is_open_to(term: Term, id: CaseId, day: Date, who: SupervisorId) -> Bool {
  promises.may_attend(term.clinic, term.teams, id, day, who)
    and every it in term.choices { it.day != day or (it.case == id) == (it.supervisor == who) }
}

spec fn is_table_of(
  term: Term,
  day: Date,
  heard: [CaseId],
  supervisors: [SupervisorId],
  fits: [List<Fit>],
  owners: [Int],
) -> Bool {
  heard.all_distinct(id => id)
    and supervisors.all_distinct(id => id)
    and (every id: CaseId {
      heard.has(id) == (term.teams.has(id) and term.clinic.cases[id].hearings.has(day))
    })
    and (every id: SupervisorId { supervisors.has(id) == term.clinic.supervisors.has(id) })
    and fits.size == heard.size
    and owners.size == heard.size
    and every at, id in heard { is_row_of(term, day, id, supervisors, fits[at], owners[at]) }
}

spec fn is_row_of(
  term: Term,
  day: Date,
  id: CaseId,
  supervisors: [SupervisorId],
  row: [Fit],
  owner: Int,
) -> Bool {
  term.teams.get(id) is some(team)
    and supervisors.get(owner) == team.supervisor
    and row.size == supervisors.size
    and every position, who in supervisors {
      matching.may_sit(row[position], position == owner) == is_open_to(term, id, day, who)
    }
}

spec fn is_fit_of(
  clinic: Clinic,
  choices: [Choice],
  id: CaseId,
  day: Date,
  who: SupervisorId,
  fit: Fit,
) -> Bool {
  supervisor = clinic.supervisors.get(who) else return false
  case = clinic.cases.get(id) else return false
  is_barred = supervisor.days_away.has(day)
    or promises.is_conflicted_on(clinic, :supervisor(who), id)
    or any it in choices { it.day == day and (it.case == id) != (it.supervisor == who) }
  (fit == :barred) == is_barred
    and (is_barred
      or (fit == :if_own) == promises.has_tie_in_doubt(clinic, supervisor.employers, case))
}

proof fn makes_a_row(
  term: Term,
  day: Date,
  id: CaseId,
  supervisors: [SupervisorId],
  row: [Fit],
  owner: Int,
) {
  require term.teams.has(id) and term.clinic.cases[id].hearings.has(day)
  require supervisors.all_distinct(it => it) and supervisors.get(owner) == term.teams[id].supervisor
  require row.size == supervisors.size
    and every at, who in supervisors { is_fit_of(term.clinic, term.choices, id, day, who, row[at]) }
  claim is_row_of(term, day, id, supervisors, row, owner)
}

proof fn is_sound(
  term: Term,
  day: Date,
  heard: [CaseId],
  supervisors: [SupervisorId],
  fits: [List<Fit>],
  owners: [Int],
  seats: [Int?],
  attending: Attendance,
) {
  require is_table_of(term, day, heard, supervisors, fits, owners)
  require says_the_same(heard, supervisors, seats, attending)
  require matching.is_allowed(fits, owners, seats)
    and matching.leaves_nobody_idle(fits, owners, seats)
  claim promises.is_sound_attendance(term, day, attending)

  prove every id, who in attending { is_open_to(term, id, day, who) }
  prove every it in term.choices {
    if it.day == day { attending.get(it.case) == it.supervisor }
  } by {
    prove is_open_to(term, it.case, day, it.supervisor)
    if heard.find(it.case) is some(at) and supervisors.find(it.supervisor) is some(position) {
      prove matching.may_sit(fits[at][position], position == owners[at])
      if seats.find(some(position)) is some(other) {
        prove is_open_to(term, heard[other], day, it.supervisor)
      }
    }
  }
}

proof fn can_be_seated(
  term: Term,
  day: Date,
  heard: [CaseId],
  supervisors: [SupervisorId],
  fits: [List<Fit>],
  owners: [Int],
  seats: [Int?],
  attending: Attendance,
) {
  require is_table_of(term, day, heard, supervisors, fits, owners)
  require promises.is_sound_attendance(term, day, attending)
  require seats.size == heard.size
    and every at, id in heard { seats[at] == seat_of(supervisors, attending.get(id)) }
  claim says_the_same(heard, supervisors, seats, attending)
    and matching.is_allowed(fits, owners, seats)

  prove says_the_same(heard, supervisors, seats, attending)
}

proof fn counts_agree(
  term: Term,
  day: Date,
  heard: [CaseId],
  supervisors: [SupervisorId],
  fits: [List<Fit>],
  owners: [Int],
  seats: [Int?],
  attending: Attendance,
) {
  require is_table_of(term, day, heard, supervisors, fits, owners)
  require says_the_same(heard, supervisors, seats, attending)
  claim attending.size == matching.covered(seats)
  claim promises.with_own_supervisor(term, attending) == matching.with_own(owners, seats)

  counts_by_case(attending, heard, (_, _) => true)
  counts_alike(heard, seats, id => attending.has(id), seat => seat is not none)
  counts_by_case(attending, heard, (id, who) => term.teams.get(id)?.supervisor == who)
  counts_alike(
    heard,
    range_list(0, seats.size),
    id => attending.get(id) is some(who) and term.teams.get(id)?.supervisor == who,
    at => 0 <= at < seats.size and at < owners.size and seats[at] == owners[at],
  )
}

proof fn counts_by_case(
  attending: Attendance,
  heard: [CaseId],
  test: fn(CaseId, SupervisorId) -> Bool,
) {
  require heard.all_distinct(id => id) and every id, _ in attending { heard.has(id) }
  claim attending.count(test) == heard.count(id => attending.get(id) is some(who) and test(id, who))

  spec entered = attending.entry_list().filter(it => test(it.key, it.value)).map(it => it.key)
  spec listed = heard.filter(id => attending.get(id) is some(who) and test(id, who))
  pigeonhole(entered, id => id, listed)
  pigeonhole(listed, id => id, entered)
}

proof fn counts_alike<A: Exact, B: Exact>(xs: [A], ys: [B], f: fn(A) -> Bool, g: fn(B) -> Bool) {
  require xs.size == ys.size and every at, x in xs { f(x) == g(ys[at]) }
  claim xs.count(f) == ys.count(g)

  if xs.size > 0 { counts_alike(xs[..xs.size - 1], ys[..ys.size - 1], f, g) }
}
