// Cuts a name into words, without their case, accents and punctuation. A period may end a word or
// may not, so there are three ways to cut, and each says which comparison needs it.
import text_search
import unicode

// These words don't tell one organization from another, unless an ending leads a name.
pub const filler_words: List<Text> = ["the", "and"]

pub const legal_endings: List<Text> = [
  "co", "company", "corp", "corporation", "inc", "incorporated", "limited", "llc",
  "llp", "lp", "ltd", "pc", "plc", "pllc",
]

// These are legal endings too, but they count in a match, since some are also names, as in "Li Na".
const other_legal_endings: List<Text> = ["ag", "bv", "fsb", "gmbh", "lllp", "na", "nv", "pa", "sa"]
pub const all_endings = legal_endings + other_legal_endings

pub fn is_telling(word: Text) -> Bool { not filler_words.has(word) and not legal_endings.has(word) }

// A period doesn't end a word here, as in "L.L.C.". This is the usual way. It gives a name its
// essence, which is its first reading for a match, and the words that near matches compare.
pub fn words_ignoring_periods(text: Str) -> List<Text> { words_in(folded(text).replace(".", "")) }

// Here a period does end a word, and a run of initials is one word. A match needs this for a name's
// other readings, to find the endings in "Co.Ltd." and "L. L. C.".
pub fn words_joining_initials(text: Str) -> List<Text> {
  var words = List<Text>(), follows_initial = false
  for word in words_in(folded(text)) {
    is_initial = word.size == 1
    if is_initial and follows_initial { words[words.size - 1].add(word) } else { words.push(word) }
    follows_initial = is_initial
  }

  words
}

// Here each initial is a word, unless they spell an ending, as in "N. A.". Only the near match by
// initials needs this, to see that "JPM" may be "J.P. Morgan".
pub fn words_parting_initials(text: Str) -> List<Text> {
  pieces = words_in(folded(text))
  var words = List<Text>(), at = 0
  while at < pieces.size {
    ending = all_endings.first_where(it => begins_with_letters_of(pieces[at..], it))
    words.push(ending else pieces[at])
    at += ending?.size else 1
  }

  words
}

expect words_ignoring_periods("J.P. Bolt Co.Ltd. N. A.") == ["jp", "bolt", "coltd", "n", "a"]
expect words_joining_initials("J.P. Bolt Co.Ltd. N. A.") == ["jp", "bolt", "co", "ltd", "na"]
expect words_parting_initials("J.P. Bolt Co.Ltd. N. A.") == ["j", "p", "bolt", "co", "ltd", "na"]

fn begins_with_letters_of(pieces: [Text], word: Str) -> Bool {
  pieces.size >= word.size and pieces[..word.size].join("") == word
}

// An apostrophe doesn't end a word, as in "O'Neill's".
fn words_in(text: Str) -> List<Text> {
  joined = text.replace("'", "").replace("’", "")
  var words = List<Text>()
  for piece in unicode.split_where(joined, c => not unicode.is_word_char(c)) {
    // A mark at the start belonged to the symbol before it.
    (_, word) = unicode.split_prefix_where(piece, c => unicode.mark_category(c) is not none)
    if not word.is_empty() { words.push(word) }
  }

  words
}

// Takes away case, accents and invisible characters. `fold` alone doesn't know every alphabet's
// capitals, or that a Korean or Hindi letter can be stored in two ways.
pub fn folded(text: Str) -> Text {
  visible = unicode.split_where(text, is_invisible_mark).join("")
  text_search.fold(unicode.name_key(visible))
}

// These come along with pasted text, as after a trademark sign.
fn is_invisible_mark(c: Char) -> Bool {
  unicode.is_default_ignorable(c) and unicode.is_word_char(c)
}
