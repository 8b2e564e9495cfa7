// The names of parties, employers and languages. A conflict of interest is found by comparing two
// names that were typed at different times, so small differences in spelling mustn't hide one.
import text_search
import unicode

// These words don't tell one organization from another, unless an ending leads a name.
const filler_words: List<Text> = ["the", "and"]
const omissions: List<List<Text>> = [[], ["the"], ["and"], filler_words]

const legal_endings: List<Text> = [
  "co", "company", "corp", "corporation", "inc", "incorporated", "limited", "llc",
  "llp", "lp", "ltd", "pc", "plc", "pllc",
]

// These are legal endings too, but they count in a match, since some are also names, as in "Li Na".
const other_legal_endings: List<Text> = ["ag", "bv", "fsb", "gmbh", "lllp", "na", "nv", "pa", "sa"]
const all_endings = legal_endings + other_legal_endings

// A name's initials may count each of these or skip it.
const small_words: List<Text> = filler_words + all_endings + ["of", "for"]

pub data Initial { letter: Text, may_be_skipped: Bool }

// `text` is the name as it was typed. Two names match if they have a reading in common.
pub type Name {
  pub readonly text: Text,
  // The words that count: any legal endings that lead it, as in "P.C. Richard", and then its stem.
  pub readonly words: List<Text>,
  pub readonly stem: List<Text>,
  pub readonly essence: Text,
  // Its letters, with and without its common words. "Pepsi Co" is both "pepsi" and "pepsico".
  pub readonly readings: List<Text>,
  // The readings of each part between its commas, in case it was meant as a list.
  pub readonly parts: List<Text>,
  // The first letters of all its words, for each way to read its periods.
  pub readonly initials: List<List<Initial>>,
}

pub fn Name.new(typed: Str) -> Name {
  claim is_read_as_typed(result, typed)

  var name = undivided(typed)
  if not typed.has(',') { return name }
  for part in typed.split(',') {
    if not is_only_an_ending(part) { name.parts.extend(undivided(part).as_stem().readings) }
  }

  name
}

fn undivided(typed: Str) -> Name {
  claim is_read_as_typed(result, typed)

  text = unicode.trim(typed)
  all_words = plain_words(text)
  stem = all_words.filter(is_telling)
  lead = all_words[..all_words.find_where(is_telling) else 0]
  words = lead.filter(word => legal_endings.has(word)) + stem

  // "The Limited, Inc." has no telling word, so all of its words count.
  counted = if words.is_empty() { all_words } else { words }
  essence = if counted.is_empty() { folded(text) } else { counted.join("") }

  var readings: List<Text> = [essence]
  for reading in readings_of(text) {
    if not readings.has(reading) { readings.push(reading) }
  }

  initials: List<List<Initial>> = [initials_of(all_words), initials_of(shortest_words(text))]

  prove every reading in readings_of(text) { readings.has(reading) }
  Name { text, words, stem, essence, readings, parts: [], initials }
}

fn initials_of(words: [Text]) -> List<Initial> {
  words.map(word => Initial { letter: word.first_chars(1), may_be_skipped: small_words.has(word) })
}

// A common word may be run into its neighbor, as in "PepsiCo" and "Coop", so it can't just be
// dropped. These are the readings that stop after each ending in turn, with and without "the"
// and "and".
fn readings_of(text: Str) -> List<Text> {
  claim has_all_letters(result, text)

  words = words_between_periods(text)
  first = words.find_where(word => not filler_words.has(word)) else 0
  last = words.find_last_where(is_telling) else first

  var found = List<Text>()
  for end in last + 1..words.size + 1 {
    invariant end <= words.size or words.is_empty() or found.has(words.join(""))

    prove omissions[0].is_empty()
    prove words[..end].filter(it => not omissions[0].has(it)) == words[..end]
    found.extend(omissions.map(omitted => words[..end].filter(it => not omitted.has(it)).join("")))

    // "The Over the Hill Gang" can lose its first "the" and keep its second.
    if words[0] == "the" { found.push(words[1..end].join("")) }
  }

  found.filter(reading => not reading.is_empty())
}

// This is true of "Inc.", "& Co. Ltd." and "N. A.", and of a blank, but not of "The Limited".
fn is_only_an_ending(part: Str) -> Bool {
  words = plain_words(part).filter(word => word != "and")
  words.all(word => all_endings.has(word)) or all_endings.has(words.join(""))
}

// Only the spelling is saved, so a saved name is always compared by today's rules.
pub Name is StandIn {
  fn stand_in(self) -> Text { @text }
  fn from_stand_in(take text: Text) -> Name? { Name(text) }
}

pub fn Name.is_among(self, names: [Name]) -> Bool {
  names.any(other => @readings.any(reading => other.readings.has(reading)))
}

pub fn Name.has_leading_ending(self) -> Bool { @words != @stem }

// Returns the name as it reads if its leading endings are ignored too. That's only for finding near
// matches.
pub fn Name.as_stem(self) -> Name {
  if not @has_leading_ending() { return self }
  essence = @stem.join("")
  Name { ..self, words: @stem, essence, readings: @readings + [essence] }
}

pub fn stems_match(one: Name, other: Name) -> Bool { one.as_stem().is_among([other.as_stem()]) }

// Takes away case, accents and invisible characters. `fold` alone doesn't know every alphabet's
// capitals, or that a Korean or Hindi letter can be stored in two ways.
fn folded(text: Str) -> Text {
  visible = unicode.split_where(text, is_invisible_mark).join("")
  text_search.fold(unicode.name_key(visible))
}

// These come along with pasted text, as after a trademark sign.
fn is_invisible_mark(c: Char) -> Bool {
  unicode.is_default_ignorable(c) and unicode.is_word_char(c)
}

// Returns a name's words, without their case, accents and punctuation. A period doesn't end a word
// here, as in "L.L.C.".
fn plain_words(text: Str) -> List<Text> { words_in(folded(text).replace(".", "")) }

// Here a period does end a word, as in "Co.Ltd.", and a run of initials is one, as in "L. L. C.".
fn words_between_periods(text: Str) -> List<Text> {
  var words = List<Text>(), follows_initial = false
  for word in words_in(folded(text)) {
    is_initial = word.size == 1
    if is_initial and follows_initial { words[words.size - 1].add(word) } else { words.push(word) }
    follows_initial = is_initial
  }

  words
}

// Here every period ends a word, as in "J.P. Morgan", but not within an ending, as in "N. A.".
fn shortest_words(text: Str) -> List<Text> {
  pieces = words_in(folded(text))
  var words = List<Text>(), at = 0
  while at < pieces.size {
    ending = all_endings.first_where(it => begins_with_letters_of(pieces[at..], it))
    words.push(ending else pieces[at])
    at += ending?.size else 1
  }

  words
}

fn begins_with_letters_of(pieces: [Text], word: Str) -> Bool {
  pieces.size >= word.size and pieces[..word.size].join("") == word
}

// An apostrophe doesn't end a word, as in "O'Neill's".
fn words_in(text: Str) -> List<Text> {
  joined = text.replace("'", "").replace("’", "")
  var words = List<Text>()
  for piece in unicode.split_where(joined, c => not unicode.is_word_char(c)) {
    // A mark at the start belonged to the symbol before it.
    (_, word) = unicode.split_prefix_where(piece, c => unicode.mark_category(c) is not none)
    if not word.is_empty() { words.push(word) }
  }

  words
}

fn is_telling(word: Text) -> Bool { not filler_words.has(word) and not legal_endings.has(word) }

// Makes a list of names from a field's entries, without blanks or repeats.
pub fn from_entries(entries: [Text]) -> List<Name> {
  without_repeats(entries.map(entry => Name(entry)).filter(name => not name.text.is_empty()))
}

// "Pepsi Co" doesn't repeat "Pepsi", since only one of them matches "PepsiCo". Nor does "Co Li"
// repeat "Coli", since only one of them looks like "Li".
pub fn without_repeats(names: [Name]) -> List<Name> {
  // The harm: a name is dropped as a repeat, and a conflict goes with it.
  claim every party: Name { party.is_among(result) == party.is_among(names) }
  claim every party: Name {
    result.any(name => stems_match(party, name)) == names.any(name => stems_match(party, name))
  }

  var kept = List<Name>()
  for name in names {
    is_repeat = kept.any(other => covers(other, name) and covers(other.as_stem(), name.as_stem()))
    if not is_repeat { kept.push(name) }
  }

  kept
}

fn covers(one: Name, other: Name) -> Bool {
  other.readings.all(reading => one.readings.has(reading))
}

pub fn texts(names: [Name]) -> List<Text> { names.map(name => name.text) }

// Returns a name's letters and digits, with nothing between them.
fn letters_of(text: Str) -> Text { words_between_periods(text).join("") }

spec fn has_all_letters(readings: [Text], text: Str) -> Bool {
  if letters_of(text) returns letters { letters.is_empty() or readings.has(letters) }
}

spec fn is_read_as_typed(name: Name, typed: Str) -> Bool {
  name.readings.has(name.essence)
    and has_all_letters(name.readings, unicode.trim(typed))
    and (name.words.is_empty() or name.essence == name.words.join(""))
}

// These hold whatever `words_in` and `folded` make of each character, which is left to the tests.
pub proof fn spellings_match(one: Name, other: Name, typed: Str, retyped: Str) {
  require is_read_as_typed(one, typed) and is_read_as_typed(other, retyped)
  claim one.is_among([one]) and one.is_among([other]) == other.is_among([one])
  claim if not one.words.is_empty() and one.words == other.words { one.is_among([other]) }
  claim if not one.stem.is_empty() and one.stem == other.stem { stems_match(one, other) }
  claim if letters_of(unicode.trim(typed)) returns letters {
    if letters_of(unicode.trim(retyped)) returns others {
      if letters == others and not letters.is_empty() { one.is_among([other]) }
    }
  }
}
