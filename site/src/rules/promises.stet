// What the director is promised about every term. This is only read by the prover, and is worded
// apart from the code in eligibility.stet on purpose, so that one slip can't change both.
import time { Date }
import ./clinic { Case, CaseId, Clinic, Pair, StudentId, SupervisorId }
import ./cover { Attendance, Cover }
import ./lookalikes { is_in_doubt }
import ./names { Name }
import ./people { PersonId }
import ./term { Choice, Team, Term }

pub spec fn is_enrolled(clinic: Clinic, pair: Pair) -> Bool {
  clinic.students.has(pair.first) and clinic.students.has(pair.second)
}

spec fn share_nobody(one: Pair, other: Pair) -> Bool {
  one.first != other.first
    and one.first != other.second
    and one.second != other.first
    and one.second != other.second
}

pub spec fn nobody_has_two_partners(pairs: [Pair]) -> Bool {
  every later in 0..pairs.size {
    every earlier in 0..later { share_nobody(pairs[earlier], pairs[later]) }
  }
}

pub spec fn keeps_pinned_partners(clinic: Clinic, pair: Pair) -> Bool {
  every pinned in clinic.pinned_pairs { pinned == pair or share_nobody(pinned, pair) }
}

pub spec fn are_different_days(days: [Date]) -> Bool {
  every later in 0..days.size {
    every earlier in 0..later { days[earlier] != days[later] }
  }
}

spec fn is_tidy_case(clinic: Clinic, case: Case) -> Bool {
  (every id in case.pins.students { clinic.students.has(id) })
    and (if case.pins.supervisor is some(id) { clinic.supervisors.has(id) })
    and are_different_days(case.hearings)
}

// Pins name only people who are in the clinic, nobody is pinned to two partners, and no hearing is
// listed twice.
pub spec fn is_tidy(clinic: Clinic) -> Bool {
  (every pair in clinic.pinned_pairs { is_enrolled(clinic, pair) })
    and nobody_has_two_partners(clinic.pinned_pairs)
    and every _, case in clinic.cases { is_tidy_case(clinic, case) }
}

// A tidy clinic is left as it is. Any other loses only pins, and repeats of a hearing.
pub spec fn keeps_the_records(entered: Clinic, kept: Clinic) -> Bool {
  has_each_case = every id, case in entered.cases {
    kept.cases.get(id) is some(other)
      and identical(other, Case { ..case, pins: other.pins, hearings: other.hearings })
      and every day: Date { other.hearings.has(day) == case.hearings.has(day) }
  }

  (if is_tidy(entered) { identical(kept, entered) })
    and identical(kept, Clinic { ..entered, cases: kept.cases, pinned_pairs: kept.pinned_pairs })
    and has_each_case
    and every id, _ in kept.cases { entered.cases.has(id) }
}

// Whoever is still in the clinic stays pinned to their cases, and to a partner who is too.
pub spec fn keeps_the_pins(entered: Clinic, kept: Clinic) -> Bool {
  keeps_case_pins = every id, case in entered.cases {
    kept.cases.get(id) is some(other)
      and (every it in case.pins.students {
        if entered.students.has(it) { other.pins.students.has(it) }
      })
      and if case.pins.supervisor is some(it) and entered.supervisors.has(it) {
        other.pins.supervisor == it
      }
  }

  keeps_case_pins
    and if nobody_has_two_partners(entered.pinned_pairs) {
      every pair in entered.pinned_pairs {
        if is_enrolled(entered, pair) { kept.pinned_pairs.has(pair) }
      }
    }
}

pub spec fn are_same_name(one: Name, other: Name) -> Bool {
  any reading in one.readings { other.readings.has(reading) }
}

spec fn never_worked_for_a_party(employers: [Name], case: Case) -> Bool {
  every party in case.parties {
    every employer in employers { not are_same_name(party, employer) }
  }
}

pub spec fn is_sound_team(clinic: Clinic, id: CaseId, team: Team) -> Bool {
  case = clinic.cases.get(id) else return false
  first = clinic.students.get(team.pair.first) else return false
  second = clinic.students.get(team.pair.second) else return false
  supervisor = clinic.supervisors.get(team.supervisor) else return false

  is_clear = never_worked_for_a_party(first.employers, case)
    and never_worked_for_a_party(second.employers, case)
    and never_worked_for_a_party(supervisor.employers, case)

  has_languages = every needed in case.languages {
    (any spoken in first.languages { are_same_name(needed, spoken) })
      or (any spoken in second.languages { are_same_name(needed, spoken) })
  }

  can_attend = every day in case.hearings {
    not (first.exam_days.has(day) and second.exam_days.has(day))
  }

  has_pinned_students = every pinned in case.pins.students {
    pinned == team.pair.first or pinned == team.pair.second
  }

  has_pinned_supervisor = case.pins.supervisor is none or case.pins.supervisor == team.supervisor
  is_clear and has_languages and can_attend and has_pinned_students and has_pinned_supervisor
}

spec fn hearings_on(clinic: Clinic, teams: Map<CaseId, Team>, pair: Pair, day: Date) -> Int {
  teams.count(
    (id, team) => team.pair == pair
      and clinic.cases.get(id) is some(case)
      and case.hearings.has(day)
  )
}

spec fn students_without_exams(clinic: Clinic, pair: Pair, day: Date) -> Int {
  [pair.first, pair.second].count(
    id => clinic.students.get(id) is some(student) and not student.exam_days.has(day)
  )
}

// Nobody has to be in two places at once, so each of a pair's hearings has a student of its own.
pub spec fn covers_the_day(
  clinic: Clinic,
  teams: Map<CaseId, Team>,
  pair: Pair,
  day: Date,
) -> Bool {
  hearings_on(clinic, teams, pair, day) <= students_without_exams(clinic, pair, day)
}

pub spec fn would_keep_rules(term: Term, id: CaseId, team: Team) -> Bool {
  not term.teams.has(id)
    and term.pairs.has(team.pair)
    and is_sound_team(term.clinic, id, team)
    and every day in term.clinic.cases[id].hearings {
      hearings_on(term.clinic, term.teams, team.pair, day)
        < students_without_exams(term.clinic, team.pair, day)
    }
}

// Staffing one case never makes room for another, so a team that was refused stays refused.
pub spec fn allows_nothing_new(before: Term, after: Term) -> Bool {
  every id: CaseId {
    every team: Team {
      if would_keep_rules(after, id, team) { would_keep_rules(before, id, team) }
    }
  }
}

// Whether a team is within the rules, even if all of `teams` go on with their cases too.
pub spec fn can_stay(term: Term, teams: Map<CaseId, Team>, id: CaseId, team: Team) -> Bool {
  term.pairs.has(team.pair)
    and is_sound_team(term.clinic, id, team)
    and every day in term.clinic.cases[id].hearings {
      covers_the_day(term.clinic, teams, team.pair, day)
    }
}

// A term that has only some of the teams has room for any other that can stay.
pub proof fn has_room_for(term: Term, teams: Map<CaseId, Team>, id: CaseId, team: Team) {
  require every other, it in term.teams { teams.get(other) == it }
  require teams.get(id) == team
  claim if can_stay(term, teams, id, team) {
    term.teams.has(id) or would_keep_rules(term, id, team)
  }

  if not can_stay(term, teams, id, team) or term.teams.has(id) { return }
  prove every day in term.clinic.cases[id].hearings {
    hearings_on(term.clinic, term.teams, team.pair, day)
      < hearings_on(term.clinic, teams, team.pair, day)
  } by {
    spec some_ids = heard_on(term.clinic, term.teams, team.pair, day)
    pigeonhole(some_ids + [id], it => it, heard_on(term.clinic, teams, team.pair, day))
  }
}

pub spec fn heard_on(clinic: Clinic, teams: Map<CaseId, Team>, pair: Pair, day: Date) -> [CaseId] {
  claim result.size == hearings_on(clinic, teams, pair, day) and result.all_distinct(id => id)
  claim every id: CaseId {
    result.has(id)
      == (teams.get(id)?.pair == pair
        and clinic.cases.get(id) is some(case)
        and case.hearings.has(day))
  }

  teams.entry_list()
    .filter(
      it => it.value.pair == pair
        and clinic.cases.get(it.key) is some(case)
        and case.hearings.has(day)
    )
    .map(it => it.key)
}

// The harm, from the client's side: someone who worked for a party is on their case, or sits on
// any other case with someone who is.
pub proof fn no_conflict_reaches_a_case(
  term: Term,
  id: CaseId,
  conflicted: StudentId,
  shared: CaseId,
) {
  require term.teams.has(id) and term.teams.has(shared)
  require term.teams[shared].pair.has(conflicted)
  require not never_worked_for_a_party(
    term.clinic.students[conflicted].employers,
    term.clinic.cases[id],
  )
  claim share_nobody(term.teams[shared].pair, term.teams[id].pair)
}

pub spec fn employers_of(clinic: Clinic, person: PersonId) -> List<Name>? {
  match person {
    :student(id) => clinic.students.get(id)?.employers
    :supervisor(id) => clinic.supervisors.get(id)?.employers
  }
}

pub spec fn is_conflicted_on(clinic: Clinic, person: PersonId, id: CaseId) -> Bool {
  case = clinic.cases.get(id) else return false
  employers = employers_of(clinic, person) else return false
  not never_worked_for_a_party(employers, case)
}

pub spec fn are_partners(term: Term, person: PersonId, other: StudentId) -> Bool {
  :student(id) = person else return false
  any pair in term.pairs {
    (pair.first, pair.second) == (id, other) or (pair.first, pair.second) == (other, id)
  }
}

pub spec fn is_on_case(term: Term, person: PersonId, id: CaseId) -> Bool {
  team = term.teams.get(id) else return false
  person == :student(team.pair.first)
    or person == :student(team.pair.second)
    or person == :supervisor(team.supervisor)
}

// For ethical screens, whoever stands in at a case's hearing is one of its team.
pub spec fn works_on(term: Term, cover: Cover, person: PersonId, id: CaseId) -> Bool {
  stands_in = person is :supervisor(who)
    and term.teams.has(id)
    and any day in term.clinic.cases[id].hearings { cover.at(id, day) == who }
  is_on_case(term, person, id) or stands_in
}

// Whether the person works on the case `shared` together with anyone who works on `id`.
pub spec fn shares_work_with_team(
  term: Term,
  cover: Cover,
  person: PersonId,
  id: CaseId,
  shared: CaseId,
) -> Bool {
  works_on(term, cover, person, shared) and any member: PersonId {
    works_on(term, cover, member, id) and works_on(term, cover, member, shared)
  }
}

// Whether the director has yet to say if one of these ties is a party in the case. Someone who is
// conflicted on it anyway isn't asked about.
pub spec fn has_tie_in_doubt(clinic: Clinic, employers: [Name], case: Case) -> Bool {
  opaque

  never_worked_for_a_party(employers, case) and any party in case.parties {
    any employer in employers { is_in_doubt(clinic, party, employer) }
  }
}

pub spec fn is_unanswered(clinic: Clinic, person: PersonId, case: Case) -> Bool {
  employers_of(clinic, person) is some(employers) and has_tie_in_doubt(clinic, employers, case)
}

pub spec fn neither_is_unanswered(clinic: Clinic, pair: Pair, case: Case) -> Bool {
  not is_unanswered(clinic, :student(pair.first), case)
    and not is_unanswered(clinic, :student(pair.second), case)
}

pub spec fn awaits_no_answer(clinic: Clinic, id: CaseId, team: Team) -> Bool {
  case = clinic.cases.get(id) else return false
  neither_is_unanswered(clinic, team.pair, case)
    and not is_unanswered(clinic, :supervisor(team.supervisor), case)
}

// Whoever on the team is new to the case has no unanswered near match with it, and neither has
// their partner.
pub spec fn newcomers_are_clear(before: Term, id: CaseId, team: Team) -> Bool {
  opaque

  case = before.clinic.cases.get(id) else return false
  supervisor = PersonId.supervisor(team.supervisor)
  is_pair_clear = neither_is_unanswered(before.clinic, team.pair, case)

  (is_on_case(before, :student(team.pair.first), id) or is_pair_clear)
    and (is_on_case(before, :student(team.pair.second), id) or is_pair_clear)
    and (is_on_case(before, supervisor, id) or not is_unanswered(before.clinic, supervisor, case))
}

// The case is staffed and heard that day, and the supervisor is neither away nor conflicted. Unless
// it's their own case, they have no unanswered near match with it.
pub spec fn may_attend(
  clinic: Clinic,
  teams: Map<CaseId, Team>,
  id: CaseId,
  day: Date,
  who: SupervisorId,
) -> Bool {
  team = teams.get(id) else return false
  case = clinic.cases.get(id) else return false
  supervisor = clinic.supervisors.get(who) else return false
  case.hearings.has(day)
    and not supervisor.days_away.has(day)
    and never_worked_for_a_party(supervisor.employers, case)
    and (who == team.supervisor or not has_tie_in_doubt(clinic, supervisor.employers, case))
}

// No hearing has two supervisors, and no supervisor has two hearings on a day.
pub spec fn can_all_be_kept(choices: [Choice]) -> Bool {
  every one in choices {
    every other in choices {
      if one.day == other.day and (one.case == other.case or one.supervisor == other.supervisor) {
        one == other
      }
    }
  }
}

// The term has just those of the choices that the rules still allow.
pub spec fn keeps_the_choices(made: [Choice], term: Term) -> Bool {
  every it: Choice {
    term.choices.has(it)
      == (made.has(it) and may_attend(term.clinic, term.teams, it.case, it.day, it.supervisor))
  }
}

pub spec fn may_be_chosen(term: Term, id: CaseId, day: Date, who: SupervisorId) -> Bool {
  may_attend(term.clinic, term.teams, id, day, who) and every it in term.choices {
    if it.day == day and it.supervisor == who { it.case == id }
  }
}

// The director's choices are kept, and everyone attends a hearing that they may, and no second one.
pub spec fn is_sound_attendance(term: Term, day: Date, attending: Attendance) -> Bool {
  (every it in term.choices { it.day != day or attending.get(it.case) == it.supervisor })
    and every id, who in attending {
      may_attend(term.clinic, term.teams, id, day, who)
        and every other, it in attending { other == id or it != who }
    }
}

pub spec fn with_own_supervisor(term: Term, attending: Attendance) -> Int {
  attending.count((id, who) => term.teams.get(id)?.supervisor == who)
}

// No other way to arrange the day covers more hearings, or as many with more of their own
// supervisors.
pub spec fn is_best_attendance(term: Term, day: Date, attending: Attendance) -> Bool {
  is_sound_attendance(term, day, attending) and every other: Attendance {
    if is_sound_attendance(term, day, other) {
      other.size <= attending.size
        and if other.size == attending.size {
          with_own_supervisor(term, other) <= with_own_supervisor(term, attending)
        }
    }
  }
}
