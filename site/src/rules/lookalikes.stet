// Names that don't match, but are close enough that the director should decide.
import ./clinic { Case, CaseId, Clinic }
import ./eligibility { is_conflicted }
import ./names { Initial, Name, stems_match }
import ./people { Person, PersonId }
import ./promises

// A name with fewer letters is too often inside another, or one slip from it, by chance.
const telling_size = 5

pub data Lookalike { case: CaseId, party: Name, person: Person, employer: Name }

// Returns each near match that could still turn out to be a conflict.
pub fn undecided(clinic: Clinic) -> List<Lookalike> {
  var found = List<Lookalike>()
  for person in people.everyone(clinic) {
    for id, case in clinic.cases {
      if is_conflicted(person.employers, case) { continue }
      for party in case.parties {
        employer = person.employers.first_where(it => is_in_doubt(clinic, party, it)) else continue
        found.push(Lookalike { case: id, party, person, employer })
      }
    }
  }

  found
}

// Whether `undecided` asks about this case, for someone who has these employers.
pub fn awaits_answer(clinic: Clinic, employers: [Name], case: Case) -> Bool {
  claim result == promises.has_tie_in_doubt(clinic, employers, case)

  not is_conflicted(employers, case)
    and case.parties.any(party => employers.any(it => is_in_doubt(clinic, party, it)))
}

// Names whose stems match need an answer of their own. An earlier version took them for a conflict,
// so an answer that it saved about other spellings wasn't meant for them.
pub fn is_in_doubt(clinic: Clinic, party: Name, employer: Name) -> Bool {
  are_alike(party, employer)
    and not clinic.told_apart.any(
      ((one, other)) => one.essence == party.essence
        and other.essence == employer.essence
        and stems_match(one, other) == stems_match(party, employer)
    )
}

// Makes it a conflict, for everyone who has that employer, by adding the party's spelling.
pub fn confirm(edit clinic: Clinic, party: Name, employer: Name) {
  claim every id, before in old clinic.students {
    clinic.students.get(id) is some(after)
      and gains_tie(before.employers, after.employers, party, employer)
  }

  claim every id, before in old clinic.supervisors {
    clinic.supervisors.get(id) is some(after)
      and gains_tie(before.employers, after.employers, party, employer)
  }

  for _, edit student in clinic.students { add_spelling(edit student.employers, party, employer) }
  for _, edit supervisor in clinic.supervisors {
    add_spelling(edit supervisor.employers, party, employer)
  }
}

// Nobody loses a tie, and only those who have the employer gain one.
spec fn gains_tie(before: [Name], after: [Name], party: Name, employer: Name) -> Bool {
  if not employer.is_among(before) { return after == before }
  (party.readings.is_empty() or party.is_among(after)) and every name in before { after.has(name) }
}

fn add_spelling(edit employers: List<Name>, party: Name, employer: Name) {
  if employer.is_among(employers) and not party.is_among(employers) { employers.push(party) }
}

pub fn dismiss(edit clinic: Clinic, party: Name, employer: Name) {
  clinic.told_apart.push((party, employer))
}

// Follows an edit. "They're different" was said of the cases and people that had those names then,
// and the next "J. Doe" may be someone else. So an answer lapses if either name is entered anywhere
// new, or is gone.
pub fn forget_lapsed_answers(before: Clinic, edit after: Clinic) {
  after.told_apart = after.told_apart.filter(
    ((party, employer)) => are_some_of(cases_with(after, party), cases_with(before, party))
      and are_some_of(people_with(after, employer), people_with(before, employer))
  )
}

fn are_some_of<T: Equal>(ids: [T], known: [T]) -> Bool {
  not ids.is_empty() and ids.all(id => known.has(id))
}

fn cases_with(clinic: Clinic, party: Name) -> List<CaseId> {
  clinic.cases.keys().filter(id => clinic.cases[id].parties.any(it => it.essence == party.essence))
}

fn people_with(clinic: Clinic, employer: Name) -> List<PersonId> {
  people.everyone(clinic)
    .filter(person => person.employers.any(it => it.essence == employer.essence))
    .map(person => person.id)
}

pub fn are_alike(one: Name, other: Name) -> Bool {
  // The harm: a leading ending hides a conflict, and nobody is asked.
  claim if stems_match(one, other) { result or one.is_among([other]) }

  if are_close(one, other) { return true }
  (one.has_leading_ending() or other.has_leading_ending())
    and (stems_match(one, other) or are_close(one.as_stem(), other.as_stem()))
}

fn are_close(one: Name, other: Name) -> Bool {
  resembles(one, other)
    or resembles(other, one)
    or is_one_slip_apart(one.essence.char_list(), other.essence.char_list())
}

// These go by letters where they can, since two people may break a name into different words.
fn resembles(one: Name, other: Name) -> Bool {
  is_inside(one, other)
    or is_short_for(one, other)
    or is_initials_of(one, other)
    or begins_like(one, other)
    or has_part_matching(one, other)
}

// "Walmart" is inside "Wal-Mart Stores", and "Pepsi" inside "PepsiCo".
fn is_inside(short: Name, long: Name) -> Bool {
  short.readings.any(
    letters => letters.char_count() >= telling_size
      and long.readings.any(it => it.contains(letters))
  )
}

// "Acme" is short for "Acme Foods", and "J.Doe" for "Jane Doe". One word has to be kept whole.
fn is_short_for(short: Name, long: Name) -> Bool {
  long.words.any(word => word.char_count() > 1 and short.essence.contains(word))
    and is_made_of_beginnings(short.essence, long.words)
}

// Whether the letters can be cut into pieces that each begin one of the words.
fn is_made_of_beginnings(letters: Str, words: [Text]) -> Bool {
  var covered = 0
  for at in 0..letters.size {
    if at > covered { return false }
    rest = letters.slice(at, letters.size) else continue
    for word in words { covered = max(covered, at + rest.common_prefix(word).size) }
  }

  covered == letters.size
}

// "DOJ", "D. O. J." and "DJ" are all initials of "The Department of Justice".
fn is_initials_of(short: Name, long: Name) -> Bool {
  long.initials.any(initials => short.readings.any(letters => spells(letters, initials)))
}

fn spells(letters: Str, initials: [Initial]) -> Bool {
  if not 2 <= letters.char_count() <= initials.size { return false }

  // How far through the letters each way of counting and skipping has come.
  var places = Set.of([0])
  for initial in initials {
    var next = if initial.may_be_skipped { copy places } else { Set<Int>() }
    for at in places {
      if letters[at..].starts_with(initial.letter) { next.add(at + initial.letter.size) }
    }

    if next.is_empty() { return false }
    places = next
  }

  places.has(letters.size)
}

// Whether two or more words at the start of one name spell the first word or words of the other.
fn begins_like(one: Name, other: Name) -> Bool {
  shared = one.essence.common_prefix(other.essence).size
  shared > 0
    and word_ends(one).any(end => one.words[0].size < end <= shared and word_ends(other).has(end))
}

// Returns where each of a name's words ends in its essence.
fn word_ends(name: Name) -> List<Int> {
  List.filled_by(name.words.size, last => name.words[..last + 1].sum(word => word.size))
}

// "Crown, Quick-Mart" is one name, but may have been meant as two.
fn has_part_matching(list: Name, other: Name) -> Bool {
  list.parts.any(part => other.readings.has(part) or other.parts.has(part))
}

// A slip is a letter that's wrong, missing or extra, or two that are swapped.
fn is_one_slip_apart(one: [Char], other: [Char]) -> Bool {
  if one.size > other.size { return is_one_slip_apart(other, one) }
  if one.size < telling_size or other.size - one.size > 1 { return false }

  var at = 0
  while at < one.size and one[at] == other[at] { at += 1 }
  if one.size < other.size { return one[at..] == other[at + 1..] }
  if at + 1 >= one.size or one[at + 1..] == other[at + 1..] { return true }
  one[at] == other[at + 1] and one[at + 1] == other[at] and one[at + 2..] == other[at + 2..]
}
