// Names that don't match, but are close enough that the director should decide.
import ./clinic { CaseId, Clinic }
import ./eligibility { is_conflicted }
import ./names { Name }
import ./people { Person }

pub data Lookalike { case: CaseId, party: Name, person: Person, employer: Name }

// Returns each near match that could still turn out to be a conflict.
pub fn undecided(clinic: Clinic) -> List<Lookalike> {
  var found = List<Lookalike>()
  for person in people.everyone(clinic) {
    for id, case in clinic.cases {
      if is_conflicted(person.employers, case) { continue }
      for party in case.parties {
        employer = person.employers.first_where(it => is_in_doubt(clinic, party, it)) else continue
        found.push(Lookalike { case: id, party, person, employer })
      }
    }
  }

  found
}

fn is_in_doubt(clinic: Clinic, party: Name, employer: Name) -> Bool {
  are_alike(party, employer)
    and not clinic.told_apart.any(
      ((one, other)) => one.essence == party.essence and other.essence == employer.essence
    )
}

// Makes it a conflict, for everyone who has that employer, by adding the party's spelling.
pub fn confirm(edit clinic: Clinic, party: Name, employer: Name) {
  claim every id, before in old clinic.students {
    clinic.students.get(id) is some(after)
      and gains_tie(before.employers, after.employers, party, employer)
  }

  claim every id, before in old clinic.supervisors {
    clinic.supervisors.get(id) is some(after)
      and gains_tie(before.employers, after.employers, party, employer)
  }

  for _, edit student in clinic.students { add_spelling(edit student.employers, party, employer) }
  for _, edit supervisor in clinic.supervisors {
    add_spelling(edit supervisor.employers, party, employer)
  }
}

// Nobody loses a tie, and only those who have the employer gain one.
spec fn gains_tie(before: [Name], after: [Name], party: Name, employer: Name) -> Bool {
  if not employer.is_among(before) { return after == before }
  (party.readings.is_empty() or party.is_among(after)) and every name in before { after.has(name) }
}

fn add_spelling(edit employers: List<Name>, party: Name, employer: Name) {
  if employer.is_among(employers) and not party.is_among(employers) { employers.push(party) }
}

pub fn dismiss(edit clinic: Clinic, party: Name, employer: Name) {
  clinic.told_apart.push((party, employer))
}

pub fn are_alike(one: Name, other: Name) -> Bool {
  is_short_for(one, other)
    or is_short_for(other, one)
    or begin_alike(one, other)
    or has_part_matching(one, other)
    or has_part_matching(other, one)
    or is_one_slip_apart(one.essence.char_list(), other.essence.char_list())
}

// "Acme" is short for "Acme Foods", "J. Doe" for "Jane Doe", and "CHA" for "City Housing
// Authority".
fn is_short_for(short: Name, long: Name) -> Bool {
  if short.words.any(word => word.char_count() > 1 and long.words.has(word)) {
    return short.words.all(word => long.words.any(full => full.starts_with(word)))
  }

  if short.words.size != 1 or short.essence.char_count() > long.words.size { return false }
  initials =
    long.words.filter(word => word != "of" and word != "for").map(word => word.first_chars(1))
  initials.size > 1 and initials.join("") == short.essence
}

fn begin_alike(one: Name, other: Name) -> Bool {
  one.words.size >= 2 and other.words.size >= 2 and one.words[..2] == other.words[..2]
}

// "Crown, Quick-Mart" is one name, but may have been meant as two.
fn has_part_matching(list: Name, other: Name) -> Bool {
  list.parts.any(part => other.readings.has(part) or other.parts.has(part))
}

// A slip is a letter that's wrong, missing or extra, or two that are swapped. Short names differ
// that little by chance.
fn is_one_slip_apart(one: [Char], other: [Char]) -> Bool {
  if one.size > other.size { return is_one_slip_apart(other, one) }
  if one.size < 5 or other.size - one.size > 1 { return false }

  var at = 0
  while at < one.size and one[at] == other[at] { at += 1 }
  if one.size < other.size { return one[at..] == other[at + 1..] }
  if at + 1 >= one.size or one[at + 1..] == other[at + 1..] { return true }
  one[at] == other[at + 1] and one[at + 1] == other[at] and one[at + 2..] == other[at + 2..]
}
