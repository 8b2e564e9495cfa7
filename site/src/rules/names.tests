import random
import ./lookalikes { are_alike }

fn are_same(one: Str, other: Str) -> Bool { Name(one).is_among([Name(other)]) }

test "case, accents, spacing, punctuation and legal endings don't hide a match" {
  expect are_same("Café Olé", "  cafe OLE ")
  expect are_same("Cafe\u{301} Ole", "Café\u{a0}Olé")
  expect are_same("The Acme Corp.", "Acme, L.L.C.")
  expect are_same("Pike & Dunn", "Pike and Dunn LLP")
  expect are_same("Quick-Mart", "Quickmart")
  expect are_same("O'Neill's", "O’Neills")
}

test "different names stay different" {
  expect not are_same("Acme Foods", "Acme Freight")
  expect not are_same("Local 12", "Local 21")
  expect not are_same("The Company", "Limited")
  expect not are_same("北京银行", "上海银行")
}

test "entries lose their blanks and repeats, and are never joined" {
  expect texts(from_entries(["Acme", "Inc.", " ", "Bolt", "ACME"])) == ["Acme", "Inc.", "Bolt"]
  expect texts(from_entries(["The Company"])) == ["The Company"]
  expect texts(from_entries(["Acme", "The Limited"])) == ["Acme", "The Limited"]
}

test "a saved name reads back as the same name" (typed: Text) {
  expect Name.from_stand_in(Name(typed).stand_in()) == Name(typed)
}

test "a comma doesn't hide a match in a name that's all common words" {
  expect are_same("The Limited, Inc.", "The Limited Inc.")
  expect are_same(`"The Limited, Inc."`, "The Limited, Inc.")
}

table Word    | text: Str {
  smith       | "Smith"
  initials    | "N.A."
  article     | "The"
  conjunction | "and"
  limited     | "Limited"
  inc         | "Inc."
}

table Gap | text: Str {
  space   | " "
  comma   | ", "
  tight   | ","
  loose   | " , "
  wide    | "，"
}

test "two spellings of a name match, wherever either has commas" (
  first: Word,
  rest: List<(Gap, Gap, Word)>,
  is_quoted: Bool,
) {
  one = first.text + rest.map(((gap, _, word)) => gap.text + word.text).join("")
  other = first.text + rest.map(((_, gap, word)) => gap.text + word.text).join("")
  expect are_same(one, if is_quoted { "\"{other}\"" } else { other })
}

test "a name matches in any alphabet's capitals, and however its letters are stored" {
  expect are_same("საქართველოს ბანკი", "ᲡᲐᲥᲐᲠᲗᲕᲔᲚᲝᲡ ᲑᲐᲜᲙᲘ")
  expect are_same("\u{c0bc}\u{c131}", "\u{1109}\u{1161}\u{11b7}\u{1109}\u{1165}\u{11bc}")
  expect are_same("\u{95b}ी", "\u{91c}\u{93c}ी")
  expect are_same("Acme™\u{fe0f}", "Acme")
}

// Past these there are only more Chinese characters, tags, and characters for private use.
fn characters() -> List<Char> {
  List.filled_by(0x20000, code => u32(code)).filter_map(Char.of)
}

test "no character's case, or way of being stored, hides a match" {
  set_time_limit(120s)
  hiding = characters().filter(c => {
    name = "x{c}y"
    [unicode.upper(name), unicode.lower(name), unicode.nfd(name)].any(
      other => other != name and not are_same(name, other)
    )
  })

  expect hiding == []
}

// U+0345 is left out of the accents because it's a Greek letter, whose capital is Ι.
test "no accent, space, punctuation mark or invisible character hides a match" {
  set_time_limit(120s)
  marks = characters().filter(
    c => c is '\u{300}'..='\u{344}' | '\u{346}'..='\u{36f}'
      or c.is_space()
      or unicode.is_punctuation_or_symbol(c)
      or unicode.is_default_ignorable(c)
  )

  expect marks.size > 5000
  expect marks.filter(c => not are_same("Qu{c}ick{c} Mart", "Quick Mart")) == []
}

test "a common word that's run into its neighbor, or spelled out, doesn't hide a match" {
  (one, other) = each(
    ("PepsiCo, Inc.", "Pepsi Co"),
    ("The Park Food Co-op", "Park Food Coop Ltd"),
    ("TheBodyShop", "The Body Shop"),
    ("The Over the Hill Gang", "Overthehill Gang"),
    ("Acme L. L. C.", "Acme Inc."),
    ("Acme Co.Ltd.", "Acme"),
    ("The Limited Inc.", "The Limited"),
  )
  expect are_same(one, other) and are_same(other, one)
}

test "letters that only look like a common word don't invent a match" {
  (one, other) = each(
    ("Costco", "Cost"),
    ("Theo Marsh", "O. Marsh"),
    ("A.L.P.", "A.P.C."),
    ("L. P. Smith", "P. C. Smith"),
    ("The Limited", "The Company"),
    ("The Limited Inc.", "The Company Inc."),
  )
  expect not are_same(one, other) and not are_same(other, one)
}

test "a common word is ignored only where it stands apart, and an ending only if it doesn't lead" {
  expect not are_same("L.P. Smith", "Smith") and are_same("Pepsi Co", "Pepsi")
  expect not are_same("PepsiCo", "Pepsi")
}

test "a name that would match more is no repeat" {
  expect texts(from_entries(["Pepsi", "PepsiCo", "Pepsi Co", "PEPSI-CO"]))
    == ["Pepsi", "PepsiCo", "Pepsi Co"]
  expect texts(from_entries(["Coli", "Co Li", "Li", "CO-LI"])) == ["Coli", "Co Li", "Li"]
}

const vocabulary: List<Text> = [
  "acme", "pepsi", "op", "j", "o", "local", "12", "strasse", "the", "and", "co", "llc", "limited",
]

// A blank runs two words together.
const gaps: List<Text> = ["", " ", "  ", "\u{a0}", "-", " – ", ".", ". ", ", ", "/", " & ", "’"]

const accented: List<(Text, Text)> = [
  ("e", "é"),
  ("a", "a\u{308}"),
  ("o", "ø"),
  ("l", "ł"),
  ("c", "ç"),
  ("ss", "ß"),
]

fn one_of<T: Copy>(choices: [T], edit rng: random.Rng) -> T { choices[rng.below(choices.size)] }

fn drawn_words(edit rng: random.Rng) -> List<Text> {
  List.filled_by(1 + rng.below(4), _ => one_of(vocabulary, edit rng))
}

// Gives each word its own accents and case, and now and then breaks it in two.
fn respelled(words: [Text], edit rng: random.Rng) -> Text {
  words
    .map(word => {
      (plain, marked) = one_of(accented, edit rng)
      at = if rng.chance(0.2) { rng.below(word.size) } else { 0 }
      spelled = "{word[..at]}{one_of(gaps, edit rng)}{word[at..]}".replace(plain, marked)
      if rng.chance(0.5) { unicode.upper(spelled) } else { spelled }
    })
    .join("")
}

test "two spellings match, whatever their case, accents, spacing and punctuation" (seed: u32) {
  var rng = random.new(seed)
  for _ in 0..20 {
    words = drawn_words(edit rng)
    (one, other) = (respelled(words, edit rng), respelled(words, edit rng))
    expect are_same(one, other)
  }
}

// This list is the test's own, so that an ending can't go missing from both.
const endings: List<Text> = [
  "", "Co.", "Company", "Corp", "Corporation", "Inc.", "Incorporated", "Limited", "LLC", "L.L.C.",
  "L. L. C.", "LLP", "L.P.", "Ltd", "P.C.", "PLC", "PLLC", "& Co.Ltd.", "and Company",
]

fn dressed(name: Str, edit rng: random.Rng) -> Text {
  article = one_of<Text>(["", "The ", "THE-"], edit rng)
  "{article}{name}{one_of<Text>([" ", ", ", "."], edit rng)}{one_of(endings, edit rng)}"
}

test "a respelled name still matches when it gains or loses an article or an ending" (seed: u32) {
  var rng = random.new(seed)
  for _ in 0..20 {
    words = drawn_words(edit rng)

    // The last word keeps an initial from being read as part of the ending.
    one = dressed("{respelled(words, edit rng)} Bank", edit rng)
    other = dressed("{respelled(words, edit rng)}bank", edit rng)
    expect are_same(one, other)
  }
}

test "names that differ in a telling word don't match, however they're spelled" (seed: u32) {
  var rng = random.new(seed)
  for _ in 0..20 {
    words = drawn_words(edit rng)
    at = rng.below(words.size + 1)
    one = respelled(words[..at] + ["north"] + words[at..], edit rng)
    other =
      respelled(words[..at] + [one_of<Text>(["south", "norths"], edit rng)] + words[at..], edit rng)
    expect not are_same(dressed(one, edit rng), dressed(other, edit rng))
  }
}

// Some saved clinics date from when an ending was ignored even at the start of a name. This is how
// a name was read then.
fn former_readings(text: Str) -> List<Text> {
  words = words_ignoring_periods(text)
  counted = if words.any(is_telling) { words.filter(is_telling) } else { words }
  [counted.join("")] + readings_by_ending(text)
}

fn leads_with_an_ending(text: Str) -> Bool {
  words = words_ignoring_periods(text).filter(word => word != "the" and word != "and")
  words.any(is_telling) and not is_telling(words[0])
}

test "names that used to match still do, or else one leads with an ending and they look alike" (
  seed: u32,
) {
  var rng = random.new(seed)
  pieces: List<Text> = ["the", "and", "co", "l.p.", "l", "p", "li", "lico", "coli"]
  typed = List.filled_by(12, _ => {
    words = List.filled_by(1 + rng.below(4), _ => one_of(pieces, edit rng))
    words.join(one_of<Text>([" ", " ", ", ", "."], edit rng))
  })

  for one in typed {
    for other in typed.filter(it => former_readings(it).any(r => former_readings(one).has(r))) {
      has_lead = leads_with_an_ending(one) or leads_with_an_ending(other)
      expect are_same(one, other) or (has_lead and are_alike(Name(one), Name(other)))
    }
  }
}
