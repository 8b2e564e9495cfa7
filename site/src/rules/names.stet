// The names of parties, employers and languages. A conflict of interest is found by comparing two
// names that were typed at different times, so small differences in spelling mustn't hide one.
import unicode
import ./name_words {
  all_endings, filler_words, folded, is_telling, legal_endings, words_ignoring_periods,
  words_joining_initials, words_parting_initials,
}

// A reading may leave out any one of these sets of words.
const omissions: List<List<Text>> = [[], ["the"], ["and"], filler_words]

// A name's initials may count each of these or skip it.
const small_words: List<Text> = filler_words + all_endings + ["of", "for"]

pub data Initial { letter: Text, may_be_skipped: Bool }

pub type Name {
  // The name as it was typed.
  pub readonly text: Text,

  // This alone decides a match: two names match if they have a reading in common. A reading is the
  // name's letters, with or without its common words, so "Pepsi Co" is both "pepsi" and "pepsico".
  pub readonly readings: List<Text>,

  // The rest decide no match, and serve only to raise a question in lookalikes.stet.

  // Its telling words. The stem of "The P.C. Richard Co." is just "richard".
  pub readonly stem: List<Text>,
  // The words that count: any legal endings that lead it, and then its stem, so "pc richard".
  pub readonly words: List<Text>,
  // Those words run together, as in "pcrichard". It's also the first of the readings, and it's how
  // an answer of "They're different" knows the name again.
  pub readonly essence: Text,
  // The readings of each part between its commas, in case it was meant as a list.
  pub readonly parts: List<Text>,
  // The first letters of all its words, for each way to read its periods.
  pub readonly initials: List<List<Initial>>,
}

pub fn Name.new(typed: Str) -> Name {
  claim is_read_as_typed(result, typed)

  var name = without_parts(typed)
  if not typed.has(',') { return name }
  for part in typed.split(',') {
    if not is_only_an_ending(part) { name.parts.extend(without_parts(part).as_stem().readings) }
  }

  name
}

// Reads the text as one name, whatever commas it has.
fn without_parts(typed: Str) -> Name {
  claim is_read_as_typed(result, typed)

  text = unicode.trim(typed)
  all_words = words_ignoring_periods(text)
  stem = all_words.filter(is_telling)
  words = leading_endings(all_words) + stem
  essence = essence_of(text, all_words, words)
  initials: List<List<Initial>> = [
    initials_of(all_words),
    initials_of(words_parting_initials(text)),
  ]

  Name { text, readings: all_readings(text, essence), stem, words, essence, parts: [], initials }
}

// Returns the legal endings that come before the first telling word.
fn leading_endings(all_words: [Text]) -> List<Text> {
  all_words[..all_words.find_where(is_telling) else 0].filter(word => legal_endings.has(word))
}

// "The Limited, Inc." has no telling word, so all of its words count. And "&" has no words at all.
fn essence_of(text: Str, all_words: [Text], counted: [Text]) -> Text {
  if not counted.is_empty() { return counted.join("") }
  if all_words.is_empty() { folded(text) } else { all_words.join("") }
}

fn all_readings(text: Str, essence: Str) -> List<Text> {
  claim result.has(essence) and has_all_letters(result, text)

  var readings: List<Text> = [essence]
  for reading in readings_by_ending(text) {
    if not readings.has(reading) { readings.push(reading) }
  }

  prove every reading in readings_by_ending(text) { readings.has(reading) }
  readings
}

fn initials_of(words: [Text]) -> List<Initial> {
  words.map(word => Initial { letter: word.first_chars(1), may_be_skipped: small_words.has(word) })
}

// A common word may be run into its neighbor, as in "PepsiCo" and "Coop", so it can't just be
// dropped. These are the readings that stop after each ending in turn, with and without "the"
// and "and".
fn readings_by_ending(text: Str) -> List<Text> {
  claim has_all_letters(result, text)

  words = words_joining_initials(text)
  first = words.find_where(word => not filler_words.has(word)) else 0
  last = words.find_last_where(is_telling) else first

  var found = List<Text>()
  for end in last + 1..words.size + 1 {
    invariant end <= words.size or words.is_empty() or found.has(words.join(""))

    prove omissions[0].is_empty()
    prove words[..end].filter(it => not omissions[0].has(it)) == words[..end]
    found.extend(omissions.map(omitted => words[..end].filter(it => not omitted.has(it)).join("")))

    // "The Over the Hill Gang" can lose its first "the" and keep its second.
    if words[0] == "the" { found.push(words[1..end].join("")) }
  }

  found.filter(reading => not reading.is_empty())
}

// This is true of "Inc.", "& Co. Ltd." and "N. A.", and of a blank, but not of "The Limited".
fn is_only_an_ending(part: Str) -> Bool {
  words = words_ignoring_periods(part).filter(word => word != "and")
  words.all(word => all_endings.has(word)) or all_endings.has(words.join(""))
}

// Only the spelling is saved, so a saved name is always compared by today's rules.
pub Name is StandIn {
  fn stand_in(self) -> Text { @text }
  fn from_stand_in(take text: Text) -> Name? { Name(text) }
}

pub fn Name.is_among(self, names: [Name]) -> Bool {
  names.any(other => @readings.any(reading => other.readings.has(reading)))
}

pub fn Name.has_leading_ending(self) -> Bool { @words != @stem }

// Returns the name as it reads if its leading endings are ignored too. That's only for finding near
// matches.
pub fn Name.as_stem(self) -> Name {
  if not @has_leading_ending() { return self }
  essence = @stem.join("")
  Name { ..self, words: @stem, essence, readings: @readings + [essence] }
}

pub fn stems_match(one: Name, other: Name) -> Bool { one.as_stem().is_among([other.as_stem()]) }

// Makes a list of names from a field's entries, without blanks or repeats.
pub fn from_entries(entries: [Text]) -> List<Name> {
  without_repeats(entries.map(entry => Name(entry)).filter(name => not name.text.is_empty()))
}

// "Pepsi Co" doesn't repeat "Pepsi", since only one of them matches "PepsiCo". Nor does "Co Li"
// repeat "Coli", since only one of them looks like "Li".
pub fn without_repeats(names: [Name]) -> List<Name> {
  // The harm: a name is dropped as a repeat, and a conflict goes with it.
  claim every party: Name { party.is_among(result) == party.is_among(names) }
  claim every party: Name {
    result.any(name => stems_match(party, name)) == names.any(name => stems_match(party, name))
  }

  var kept = List<Name>()
  for name in names {
    is_repeat = kept.any(other => covers(other, name) and covers(other.as_stem(), name.as_stem()))
    if not is_repeat { kept.push(name) }
  }

  kept
}

fn covers(one: Name, other: Name) -> Bool {
  other.readings.all(reading => one.readings.has(reading))
}

pub fn texts(names: [Name]) -> List<Text> { names.map(name => name.text) }

// Returns a name's letters and digits, with nothing between them.
fn letters_of(text: Str) -> Text { words_joining_initials(text).join("") }

spec fn has_all_letters(readings: [Text], text: Str) -> Bool {
  if letters_of(text) returns letters { letters.is_empty() or readings.has(letters) }
}

spec fn is_read_as_typed(name: Name, typed: Str) -> Bool {
  name.readings.has(name.essence)
    and has_all_letters(name.readings, unicode.trim(typed))
    and (name.words.is_empty() or name.essence == name.words.join(""))
}

// These hold whatever `words_in` and `folded` make of each character, which is left to the tests.
pub proof fn spellings_match(one: Name, other: Name, typed: Str, retyped: Str) {
  require is_read_as_typed(one, typed) and is_read_as_typed(other, retyped)
  claim one.is_among([one]) and one.is_among([other]) == other.is_among([one])
  claim if not one.words.is_empty() and one.words == other.words { one.is_among([other]) }
  claim if not one.stem.is_empty() and one.stem == other.stem { stems_match(one, other) }
  claim if letters_of(unicode.trim(typed)) returns letters {
    if letters_of(unicode.trim(retyped)) returns others {
      if letters == others and not letters.is_empty() { one.is_among([other]) }
    }
  }
}
