// What the director enters: the people, the cases and the pins.
import json { Json }
import time { Date }
import ./names { Name }
import ./promises

pub type StudentId = distinct Int
pub type SupervisorId = distinct Int
pub type CaseId = distinct Int

pub type Hours = Int where 1 <= it <= 9999, "Enter a whole number of hours, from 1 to 9999."

pub data Student {
  name: Text,
  employers: List<Name> = [],
  languages: List<Name> = [],
  exam_days: List<Date> = [],
}

pub data Supervisor { name: Text, employers: List<Name> = [], days_away: List<Date> = [] }

// The people who have already begun work on a case, and have to stay on it.
pub data Pins { students: List<StudentId> = [], supervisor: SupervisorId? = none }
  where students.size <= 2

pub fn Pins.is_empty(self) -> Bool { @students.is_empty() and @supervisor is none }

pub data Case {
  code_name: Text,
  hours: Hours,
  parties: List<Name> = [],
  languages: List<Name> = [],
  hearings: List<Date> = [],
  pins: Pins = Pins {},
}

// Two different students. They're kept in order, so there's only one way to write each pair.
pub data Pair { first: StudentId, second: StudentId } where Int(first) < Int(second)

pub fn Pair.between(one: StudentId, other: StudentId) -> Pair {
  require one != other

  if Int(one) < Int(other) {
    Pair { first: one, second: other }
  } else {
    Pair { first: other, second: one }
  }
}

pub fn Pair.has(self, student: StudentId) -> Bool { student == @first or student == @second }
pub fn Pair.overlaps(self, other: Pair) -> Bool { @has(other.first) or @has(other.second) }
pub fn Pair.members(self) -> List<StudentId> { [@first, @second] }

pub fn Pair.other_than(self, student: StudentId) -> StudentId {
  if student == @first { @second } else { @first }
}

pub data Clinic {
  students: Map<StudentId, Student> = Map(),
  supervisors: Map<SupervisorId, Supervisor> = Map(),
  cases: Map<CaseId, Case> = Map(),
  pinned_pairs: List<Pair> = [],
  // Each is a party and an employer that look alike, but that the director says are different.
  told_apart: List<(Name, Name)> = [],
}

pub Clinic is Json

pub fn Clinic.has_enough_to_plan(self) -> Bool {
  @students.size >= 2 and not @supervisors.is_empty() and not @cases.is_empty()
}

// A student has one partner, so this replaces any pinned pair that either of the two was in.
pub fn Clinic.pin_pair(edit self, pair: Pair) {
  @pinned_pairs.retain(other => not other.overlaps(pair))
  @pinned_pairs.push(pair)
}

pub fn Clinic.unpin_pair(edit self, pair: Pair) { @pinned_pairs.retain(other => other != pair) }

pub fn Clinic.splits_pinned_pair(self, pair: Pair) -> Bool {
  @pinned_pairs.any(pinned => pinned != pair and pinned.overlaps(pair))
}

// Returns each pair that could be formed without parting any pinned partners.
pub fn Clinic.possible_pairs(self) -> List<Pair> {
  ids = @students.keys()
  var pairs = List<Pair>()
  for at, one in ids {
    for other in ids[at + 1..] { pairs.push(Pair.between(one, other)) }
  }

  pairs.filter(pair => not @splits_pinned_pair(pair))
}

pub fn Clinic.pinned_partner(self, student: StudentId) -> StudentId? {
  @pinned_pairs.first_where(pair => pair.has(student))?.other_than(student)
}

pub fn Clinic.put_student(edit self, id: StudentId, student: Student, partner: StudentId?) {
  @students[id] = student
  if partner == @pinned_partner(id) { return }
  @pinned_pairs.retain(pair => not pair.has(id))
  if partner is some(other) and @students.has(other) { @pin_pair(Pair.between(id, other)) }
}

pub fn Clinic.put_case(edit self, id: CaseId, case: Case) {
  @cases[id] = case
  @tidy()
}

// Takes off the pins of people who aren't in the clinic, the earlier of two pinned pairs that
// overlap, and any hearing day that a case lists twice.
pub fn Clinic.tidy(edit self) {
  claim promises.is_tidy(self) and promises.keeps_the_records(old self, self)

  // The harm: one student leaves, and other people's pins go too.
  claim promises.keeps_the_pins(old self, self)

  @pinned_pairs = latest_of_each(@pinned_pairs)
  @pinned_pairs.retain(pair => @students.has(pair.first) and @students.has(pair.second))
  for _, edit case in @cases {
    case.pins.students.retain(id => @students.has(id))
    if case.pins.supervisor is some(id) and not @supervisors.has(id) { case.pins.supervisor = none }
    case.hearings = each_once(case.hearings)
  }
}

fn latest_of_each(pairs: [Pair]) -> List<Pair> {
  claim promises.nobody_has_two_partners(result)
  claim if promises.nobody_has_two_partners(pairs) { result == pairs }

  var kept = List<Pair>()
  for at, pair in pairs {
    invariant if promises.nobody_has_two_partners(pairs) { kept == pairs[..at] }

    kept.retain(other => not other.overlaps(pair))
    kept.push(pair)
  }

  kept
}

fn each_once(days: [Date]) -> List<Date> {
  claim promises.are_different_days(result)
  claim if promises.are_different_days(days) { result == days }
  claim every day: Date { result.has(day) == days.has(day) }

  var kept = List<Date>()
  for at, day in days {
    invariant if promises.are_different_days(days) { kept == days[..at] }

    if not kept.has(day) { kept.push(day) }
  }

  kept
}

pub fn Clinic.remove_student(edit self, student: StudentId) {
  @students.retain((id, _) => id != student)
  @tidy()
}

pub fn Clinic.remove_supervisor(edit self, supervisor: SupervisorId) {
  @supervisors.retain((id, _) => id != supervisor)
  @tidy()
}

pub fn Clinic.remove_case(edit self, case: CaseId) { @cases.retain((id, _) => id != case) }

pub fn Clinic.name_of(self, student: StudentId) -> Text { @students[student].name }

// Returns a pair's students in the order of their names, which is how they're shown.
pub fn Clinic.members_by_name(self, pair: Pair) -> List<StudentId> {
  pair.members().sorted_by(id => @name_of(id))
}

pub fn Clinic.pair_name(self, pair: Pair) -> Text {
  @members_by_name(pair).map(id => @name_of(id)).join(" & ")
}

// Returns every party and employer that has been entered, to suggest the same spelling next time.
pub fn Clinic.known_names(self) -> List<Name> {
  names.without_repeats(
    @students.values().flat_map(student => student.employers)
      + @supervisors.values().flat_map(supervisor => supervisor.employers)
      + @cases.values().flat_map(case => case.parties)
  )
}

pub fn Clinic.known_languages(self) -> List<Name> {
  names.without_repeats(
    @students.values().flat_map(student => student.languages)
      + @cases.values().flat_map(case => case.languages)
  )
}
