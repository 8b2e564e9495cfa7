// The names of parties, employers and languages. A conflict of interest is found by comparing two
// names that were typed at different times, so small differences in spelling mustn't hide one.
import text_search
import unicode

// These words don't tell one organization from another.
const filler_words: List<Text> = ["the", "and"]

const legal_endings: List<Text> = [
  "co", "company", "corp", "corporation", "inc", "incorporated", "limited", "llc",
  "llp", "lp", "ltd", "pc", "plc", "pllc",
]

// These are legal endings too, but they count in a match, since some are also names, as in "Li Na".
const other_legal_endings: List<Text> = ["ag", "bv", "fsb", "gmbh", "lllp", "na", "nv", "pa", "sa"]

// `text` is the name as it was typed. Two names mean the same if they have the same `essence`.
pub type Name {
  pub readonly text: Text,
  pub readonly words: List<Text>,
  pub readonly essence: Text,
  // The essence of each part between its commas, in case it was meant as a list.
  pub readonly parts: List<Text>,
}

pub fn Name.new(typed: Str) -> Name {
  var name = undivided(typed)
  if not typed.has(',') { return name }
  for part in typed.split(',') {
    if not is_only_an_ending(part) { name.parts.push(undivided(part).essence) }
  }

  name
}

fn undivided(typed: Str) -> Name {
  text = unicode.trim(typed)
  all_words = plain_words(text)
  words = all_words.filter(is_telling)

  // "The Limited, Inc." has no telling word, so all of its words count.
  counted = if words.is_empty() { all_words } else { words }
  essence = if counted.is_empty() { text_search.fold(text) } else { counted.join("") }
  Name { text, words, essence, parts: [] }
}

// This is true of "Inc.", "& Co. Ltd." and "N. A.", and of a blank, but not of "The Limited".
fn is_only_an_ending(part: Str) -> Bool {
  words = plain_words(part).filter(word => word != "and")
  endings = legal_endings + other_legal_endings
  words.all(word => endings.has(word)) or endings.has(words.join(""))
}

// Only the spelling is saved, so a saved name is always compared by today's rules.
pub Name is StandIn {
  fn stand_in(self) -> Text { @text }
  fn from_stand_in(take text: Text) -> Name? { Name(text) }
}

pub fn Name.is_among(self, names: [Name]) -> Bool { names.any(other => other.essence == @essence) }

// Periods and apostrophes go because they don't end a word, as in "L.L.C." and "O'Neill's".
fn simplified(text: Str) -> Text {
  text_search.fold(text).replace(".", "").replace("'", "").replace("’", "")
}

// Returns a name's words, without their case, accents and punctuation.
fn plain_words(text: Str) -> List<Text> {
  var words = List<Text>()
  for word in unicode.split_where(simplified(text), c => not unicode.is_word_char(c)) {
    if not word.is_empty() { words.push(word) }
  }

  words
}

fn is_telling(word: Text) -> Bool { not filler_words.has(word) and not legal_endings.has(word) }

// Makes a list of names from a field's entries, without blanks or repeats.
pub fn from_entries(entries: [Text]) -> List<Name> {
  without_repeats(entries.map(entry => Name(entry)).filter(name => not name.text.is_empty()))
}

pub fn without_repeats(names: [Name]) -> List<Name> {
  var kept = List<Name>()
  for name in names {
    if not name.is_among(kept) { kept.push(name) }
  }

  kept
}

pub fn texts(names: [Name]) -> List<Text> { names.map(name => name.text) }
