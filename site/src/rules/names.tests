fn are_same(one: Str, other: Str) -> Bool { Name(one).is_among([Name(other)]) }

test "case, accents, spacing, punctuation and legal endings don't hide a match" {
  expect are_same("Café Olé", "  cafe OLE ")
  expect are_same("Cafe\u{301} Ole", "Café\u{a0}Olé")
  expect are_same("The Acme Corp.", "Acme, L.L.C.")
  expect are_same("Pike & Dunn", "Pike and Dunn LLP")
  expect are_same("Quick-Mart", "Quickmart")
  expect are_same("O'Neill's", "O’Neills")
}

test "different names stay different" {
  expect not are_same("Acme Foods", "Acme Freight")
  expect not are_same("Local 12", "Local 21")
  expect not are_same("The Company", "Limited")
  expect not are_same("北京银行", "上海银行")
}

test "entries lose their blanks and repeats, and are never joined" {
  expect texts(from_entries(["Acme", "Inc.", " ", "Bolt", "ACME"])) == ["Acme", "Inc.", "Bolt"]
  expect texts(from_entries(["The Company"])) == ["The Company"]
  expect texts(from_entries(["Acme", "The Limited"])) == ["Acme", "The Limited"]
}

test "a saved name reads back as the same name" (typed: Text) {
  expect Name.from_stand_in(Name(typed).stand_in()) == Name(typed)
}

test "a comma doesn't hide a match in a name that's all common words" {
  expect are_same("The Limited, Inc.", "The Limited Inc.")
  expect are_same(`"The Limited, Inc."`, "The Limited, Inc.")
}

table Word    | text: Str {
  smith       | "Smith"
  initials    | "N.A."
  article     | "The"
  conjunction | "and"
  limited     | "Limited"
  inc         | "Inc."
}

table Gap | text: Str {
  space   | " "
  comma   | ", "
  tight   | ","
  loose   | " , "
  wide    | "，"
}

test "two spellings of a name match, wherever either has commas" (
  first: Word,
  rest: List<(Gap, Gap, Word)>,
  is_quoted: Bool,
) {
  one = first.text + rest.map(((gap, _, word)) => gap.text + word.text).join("")
  other = first.text + rest.map(((_, gap, word)) => gap.text + word.text).join("")
  expect are_same(one, if is_quoted { "\"{other}\"" } else { other })
}
