import random
import ./fixtures { clinic_of, matter, student, supervisor }

test "shortened, reordered and mistyped names look alike" {
  (one, other) = each(
    ("Acme", "Acme Foods Inc."),
    ("J. Doe", "Jane Doe"),
    ("Doe, Jane", "Jane Doe"),
    ("DMV", "Department of Motor Vehicles"),
    ("Harbor Property Group", "Harbor Property Management"),
    ("Meridian", "Meridain"),
    ("Meridian", "Meridien"),
    ("Harbor", "Harbour"),
    ("Walgreen", "Walgreens"),
  )

  expect are_alike(Name(one), Name(other)) and are_alike(Name(other), Name(one))
}

test "names that share only a word or a few letters don't" {
  (one, other) = each(
    ("Meridian Bank", "Union Bank"),
    ("J. Doe", "Mary Doe"),
    ("Bolt", "Colt"),
    ("Meridian", "Mediator"),
    ("The Company", "Acme"),
    ("Stanford", "Ford"),
    ("J. Doe", "J. Roe"),
    ("A. L. Jones", "Alvarez"),
    ("Legal Aid Society", "Legal Services"),
    ("Acme Corporation", "Bolt Corporation"),
  )
  expect not are_alike(Name(one), Name(other)) and not are_alike(Name(other), Name(one))
}

test "a part between commas that matches the other name, or a part of it, looks alike" {
  (one, other) = each(
    ("Crown, Quick-Mart", "J. Doe, QuickMart"),
    ("Crown, Quick-Mart", "QuickMart Inc."),
    ("Crown, Quick-Mart Stores", "QuickMart, Stores"),
    ("Smith, Jones & Brown LLP", "Smith, Maria"),
    ("Crown, The Limited", "The Limited, Inc."),
    ("Crown, Li Na", "Li Na, Bolt"),
    ("Crown, Pepsi Co", "PepsiCo"),
  )
  expect not Name(one).is_among([Name(other)])
  expect are_alike(Name(one), Name(other)) and are_alike(Name(other), Name(one))
}

test "a part that's blank, or only a legal ending, doesn't count" {
  ending = each("Inc.", `Inc."`, "L.L.C.", "and Co. Ltd.", "N.A.", "N. A.", "P.A.", "", "-")
  expect not are_alike(Name("Acme, {ending}"), Name("Bolt, {ending}"))
}

const listed: List<Text> = ["Crown", "J. Doe", "Acme, Inc.", "Harbor Bank, N.A.", "Olé", ""]
type Listed = Int where 0 <= it < 6

test "a name is noticed wherever it comes in two lists" (
  around_one: (List<Listed>, List<Listed>),
  around_other: (List<Listed>, List<Listed>),
) {
  one = list_with("Quick-Mart", around_one.0, around_one.1)
  other = list_with("the QUICKMART Co.", around_other.0, around_other.1)
  expect one.is_among([other]) or are_alike(one, other)
}

fn list_with(name: Str, earlier: [Listed], later: [Listed]) -> Name {
  Name(earlier.map(i => "{listed[i]}, ").join("") + name + later.map(i => ",{listed[i]}").join(""))
}

test "it doesn't matter which name comes first" (one: Text, other: Text) {
  expect are_alike(Name(one), Name(other)) == are_alike(Name(other), Name(one))
}

test "a confirmed name is added for each student and supervisor who has that employer" {
  students = [student("Ana", worked: ["Acme Foods"]), student("Ben", worked: ["Bolt"])]
  var records = clinic_of(students, [supervisor("Ruth", worked: ["ACME FOODS"])], [])
  confirm(edit records, Name("Acme"), Name("Acme Foods"))
  expect people.everyone(records).map(person => Name("Acme").is_among(person.employers))
    == [true, false, true]
}

test "a slip or an abbreviation is noticed outside the Latin alphabet" {
  (one, other) = each(
    ("Сбербанк", "Сбербнк"),
    ("Сбербанк", "Сберабнк"),
    ("МГУ", "Московский Государственный Университет"),
  )
  expect are_alike(Name(one), Name(other))
}

// These letters can't spell a common word or a legal ending. They take 1, 2, 3 and 4 bytes.
const alphabets: List<Text> = ["bemrsu", "бемрсу", "ბემრსუ", "𐐺𐐯𐑋𐑉𐑅𐐭"]

fn drawn_words(edit rng: random.Rng) -> List<Text> {
  List.filled_by(
    1 + rng.below(3),
    _ => List.filled_by(1 + rng.below(6), _ => "{alphabets[0].char_list()[rng.below(6)]}").join(""),
  )
}

// Returns the name with a letter dropped, changed or swapped, or cut down to its initials.
fn mistyped(words: [Text], edit rng: random.Rng) -> Text {
  var letters = words.join(" ").char_list()
  at = rng.below(letters.size)
  match rng.below(5) {
    0 => _ = letters.remove(at)
    1 => letters[at] = 'u'
    2 => letters.swap(at, (at + 1) % letters.size)
    3 => return words.map(word => word.first_chars(1)).join("")
    else => return "{words[0].first_chars(1)} {drawn_words(edit rng).join(" ")}"
  }

  letters.map(letter => "{letter}").join("")
}

fn written_in(alphabet: Str, latin: Str) -> Name {
  letters = latin.char_list()
    .map(c => alphabets[0].char_list().find(c).map(at => alphabet.char_list()[at]) else c)
  Name(letters.map(letter => "{letter}").join(""))
}

test "two names look just as alike in any alphabet" (seed: u32) {
  var rng = random.new(seed)
  words = drawn_words(edit rng)
  (one, other) = (words.join(" "), mistyped(words, edit rng))
  for alphabet in alphabets {
    expect are_alike(written_in(alphabet, one), written_in(alphabet, other))
      == are_alike(Name(one), Name(other))
  }
}

fn is_noticed(one: Str, other: Str) -> Bool {
  Name(one).is_among([Name(other)]) or are_alike(Name(one), Name(other))
}

// A blank or a period runs two words together.
const gaps: List<Text> = ["", ".", " ", "-", ". ", " & "]

fn joined(pieces: [Text], edit rng: random.Rng) -> Text {
  pieces.map(piece => "{piece}{gaps[rng.below(gaps.size)]}").join("")
}

// Runs some of the words together, and breaks others in two.
fn respaced(words: [Text], edit rng: random.Rng) -> Text {
  pieces: List<Text> = words.flat_map(word => {
    at = if rng.chance(0.3) { rng.below(word.size + 1) } else { 0 }
    [word[..at], word[at..]]
  })

  joined(pieces, edit rng)
}

const name_words: List<Text> = ["acme", "walmart", "pepsi", "co", "the", "j", "p", "bank", "12"]

fn some_words(most: Int, edit rng: random.Rng) -> List<Text> {
  List.filled_by(rng.below(most + 1), _ => name_words[rng.below(name_words.size)])
}

test "a name of five letters or more is noticed in a longer one, however either is spaced" (
  seed: u32,
) {
  var rng = random.new(seed)
  short = some_words(1, edit rng) + ["crown"] + some_words(1, edit rng)
  long = some_words(2, edit rng) + short + some_words(2, edit rng)
  expect is_noticed(respaced(short, edit rng), respaced(long, edit rng))
}

test "a name that keeps one word and shortens others is noticed, however it's spaced" (seed: u32) {
  var rng = random.new(seed)
  long = drawn_words(edit rng) + ["doe"]
  var short: List<Text> =
    long.map(word => if word == "doe" { word } else { word[..rng.below(word.size + 1)] })
  rng.shuffle(edit short)
  expect is_noticed(respaced(short, edit rng), long.join(" "))
}

test "two names that begin with the same two words are noticed, however one is spaced" (seed: u32) {
  var rng = random.new(seed)
  opening = [drawn_words(edit rng)[0], drawn_words(edit rng)[0]]
  expect is_noticed("{opening.join(" ")} East", "{respaced(opening, edit rng)} Holdings")
}

test "initials are noticed, however they're spaced" (seed: u32) {
  var rng = random.new(seed)
  words = drawn_words(edit rng) + drawn_words(edit rng)
  initials: List<Text> = words.map(word => word.first_chars(1))
  expect is_noticed(joined(initials, edit rng), words.join(" "))
  expect is_noticed(joined(initials, edit rng), "{joined(initials, edit rng)} Holdings")
}

// This list is the test's own, so that an ending can't go missing from both.
const endings: List<Text> = [
  "Co.", "Company", "Corp", "Corporation", "Inc.", "Incorporated", "Limited", "L.L.C.", "LLP",
  "L.P.", "Ltd", "P.C.", "PLC", "PLLC",
]

// Some are too short to be asked about for being inside a longer name.
const cores: List<List<Text>> = [
  ["Li"],
  ["X"],
  ["Op", "Bank"],
  ["Richard"],
  ["Acme", "Pension", "Plan"],
]

fn some_endings(edit rng: random.Rng) -> List<Text> {
  List.filled_by(rng.below(3), _ => endings[rng.below(endings.size)])
}

// Puts "the" and "and" anywhere, and more endings after any word of the core.
fn dressed(leading: [Text], core: [Text], edit rng: random.Rng) -> Name {
  words = leading + core.flat_map(word => [word] + some_endings(edit rng))
  fillers: List<Text> = ["", "", "", "The ", "and ", "& "]
  Name(words.map(word => "{fillers[rng.below(fillers.size)]}{word}").join(" "))
}

test "names that differ in their endings match if they lead with the same, and else look alike" (
  seed: u32,
) {
  var rng = random.new(seed)
  for core in cores {
    leading = some_endings(edit rng)
    other_leading = if rng.chance(0.3) { leading } else { some_endings(edit rng) }
    (one, other) = (dressed(leading, core, edit rng), dressed(other_leading, core, edit rng))
    expect (one.text, other.text, one.is_among([other]))
      == (one.text, other.text, leading == other_leading)
    expect one.is_among([other]) or are_alike(one, other)
  }
}

test "a name that leads with an ending looks like others both with it and without it" {
  (one, other) = each(
    ("P.C. Richard", "Richards"),
    ("P.C. Richard", "PCRichart"),
    ("LLC Bolt", "Bolt Foods"),
    ("LLC Harbor Property Group", "Harbor Property Management"),
    ("Crown, Co Li", "Bolt, Li"),
  )
  expect are_alike(Name(one), Name(other)) and are_alike(Name(other), Name(one))
}

test "an answer about other spellings doesn't settle names that differ in a leading ending" {
  (employer, answered, party) = each(
    ("L.P. Richard", "PCRichard", "P.C. Richard"),
    ("L.P. Richard", "Co Richard", "P.C. Richard"),
  )

  cases = [matter("Wren", parties: [answered]), matter("Lark", parties: [party])]
  var records = clinic_of([student("Ana", worked: [employer])], [], cases)
  dismiss(edit records, Name(answered), Name(employer))
  expect undecided(records).map(doubt => doubt.party.text) == [party]
}

// Several begin with the same letter, so that counting the wrong one can lead nowhere.
const needed_words: List<Text> = ["Ohio", "Trust", "Federal", "Credit", "Labor", "Arts", "O'Neill"]
const optional_words: List<Text> = ["of", "for", "The", "and"]
const all_endings: List<Text> = endings + ["N.A.", "GmbH"]

// These may also be read as a word for each letter.
const spaced_endings: List<Text> = ["N. A.", "L. L. C.", "P. L. L. C."]

// Returns the words of a name, and every set of initials that README.md's rule gives them.
fn name_with_initials(with_endings: [Text], edit rng: random.Rng) -> (List<Text>, List<Text>) {
  var words = List<Text>(), all_initials: List<Text> = [""]
  for at in 0..2 + rng.below(5) {
    // Two endings in a row that are both spelled out can't be told from one.
    follows_ending = at > 0 and words[at - 1].ends_with(".")
    choices: [Text] = match rng.below(if follows_ending { 3 } else { 4 }) {
      0 | 1 => needed_words
      2 => optional_words
      else => with_endings
    }

    word = choices[rng.below(choices.size)]
    counted: List<Text> = all_initials.map(it => it + word.first_chars(1).upper_ascii())
    all_initials = if needed_words.has(word) { counted } else { counted + all_initials }
    words.push(word)
  }

  (words, all_initials.filter(it => it.size >= 2))
}

test "initials are noticed, whichever small words and endings they count" (seed: u32) {
  var rng = random.new(seed)
  (words, all_initials) = name_with_initials(all_endings + spaced_endings, edit rng)
  name = words.join(" ")
  for initials in all_initials {
    spaced = joined(initials.char_list().map(letter => "{letter}"), edit rng)
    spellings: List<Text> = [initials, spaced, "The {initials}, Inc."]
    expect (name, spellings.filter(it => not (is_noticed(it, name) and is_noticed(name, it))))
      == (name, [])
  }
}

test "no other two or three letters are taken for a name's initials" (seed: u32) {
  var rng = random.new(seed)
  (words, all_initials) = name_with_initials(all_endings, edit rng)
  name = Name(words.join(" "))
  letters: List<Text> = words.map(word => word.first_chars(1).upper_ascii()) + ["X"]
  for _ in 0..20 {
    typed = List.filled_by(1 + rng.below(3), _ => letters[rng.below(letters.size)]).join("")
    expect (typed, name.text, is_initials_of(Name(typed), name))
      == (typed, name.text, all_initials.has(typed))
  }
}

test "periods and spaces in a name don't hide its initials" {
  (initials, name) = each(
    ("JPMCB", "J. P. Morgan Chase Bank, N. A."),
    ("JMC", "J.P. Morgan Chase"),
    ("USDOJ", "U.S. Department of Justice"),
    ("SLHA", "St.Louis Housing Authority"),
    ("HM", "Harbor Motor Co.Ltd."),
    ("AGE", "A. G. Edwards"),
    ("P&G", "Procter and Gamble"),
  )
  expect are_alike(Name(initials), Name(name))
}

test "a name of many small words is compared at once" {
  expect not is_initials_of(Name("O".repeat(50) + "X"), Name("of ".repeat(100) + "Ohio"))
}

test "README.md is right about what isn't asked about" {
  (one, other) = each(
    ("USDOJ", "Department of Justice"),
    ("HUD", "Department of Housing and Urban Development"),
    ("CFR", "Council on Foreign Relations"),
    ("DOJ", "Justice Department"),
    ("DOJ Civil Division", "Department of Justice"),
    ("Dept. of Corrections", "Department of Corrections"),
    ("Eastside Apts", "Eastside Apartments"),
    ("First Nat'l Bank", "First National Bank"),
    ("St. Anne's", "Saint Anne's"),
    ("Chse", "Chase"),
    ("Smth", "Smith"),
    ("Pepsy Co", "PepsiCo"),
    ("Wells Fagro Bank", "Wells Fargo"),
    ("Walmart (cashier)", "Walmart (defendant)"),
    ("Ford", "FordMotor"),
    ("腾讯", "腾讯科技"),
  )
  expect not is_noticed(one, other)
}
