import ./fixtures { clinic_of, student, supervisor }

test "shortened, reordered and mistyped names look alike" {
  (one, other) = each(
    ("Acme", "Acme Foods Inc."),
    ("J. Doe", "Jane Doe"),
    ("Doe, Jane", "Jane Doe"),
    ("DMV", "Department of Motor Vehicles"),
    ("Harbor Property Group", "Harbor Property Management"),
    ("Meridian", "Meridain"),
    ("Meridian", "Meridien"),
    ("Harbor", "Harbour"),
    ("Walgreen", "Walgreens"),
  )

  expect are_alike(Name(one), Name(other)) and are_alike(Name(other), Name(one))
}

test "names that share only a word or a few letters don't" {
  (one, other) = each(
    ("Meridian Bank", "Union Bank"),
    ("J. Doe", "Mary Doe"),
    ("Bolt", "Colt"),
    ("Meridian", "Mediator"),
    ("The Company", "Acme"),
  )
  expect not are_alike(Name(one), Name(other)) and not are_alike(Name(other), Name(one))
}

test "a part between commas that matches the other name, or a part of it, looks alike" {
  (one, other) = each(
    ("Crown, Quick-Mart", "J. Doe, QuickMart"),
    ("Crown, Quick-Mart", "QuickMart Inc."),
    ("Crown, Quick-Mart Stores", "QuickMart, Stores"),
    ("Smith, Jones & Brown LLP", "Smith, Maria"),
    ("Crown, The Limited", "The Limited, Inc."),
    ("Crown, Li Na", "Li Na, Bolt"),
    ("Crown, Pepsi Co", "PepsiCo"),
  )
  expect not Name(one).is_among([Name(other)])
  expect are_alike(Name(one), Name(other)) and are_alike(Name(other), Name(one))
}

test "a part that's blank, or only a legal ending, doesn't count" {
  ending = each("Inc.", `Inc."`, "L.L.C.", "and Co. Ltd.", "N.A.", "N. A.", "P.A.", "", "-")
  expect not are_alike(Name("Acme, {ending}"), Name("Bolt, {ending}"))
}

const listed: List<Text> = ["Crown", "J. Doe", "Acme, Inc.", "Harbor Bank, N.A.", "Olé", ""]
type Listed = Int where 0 <= it < 6

test "a name is noticed wherever it comes in two lists" (
  around_one: (List<Listed>, List<Listed>),
  around_other: (List<Listed>, List<Listed>),
) {
  one = list_with("Quick-Mart", around_one.0, around_one.1)
  other = list_with("the QUICKMART Co.", around_other.0, around_other.1)
  expect one.is_among([other]) or are_alike(one, other)
}

fn list_with(name: Str, earlier: [Listed], later: [Listed]) -> Name {
  Name(earlier.map(i => "{listed[i]}, ").join("") + name + later.map(i => ",{listed[i]}").join(""))
}

test "it doesn't matter which name comes first" (one: Text, other: Text) {
  expect are_alike(Name(one), Name(other)) == are_alike(Name(other), Name(one))
}

test "a confirmed name is added for each student and supervisor who has that employer" {
  students = [student("Ana", worked: ["Acme Foods"]), student("Ben", worked: ["Bolt"])]
  var records = clinic_of(students, [supervisor("Ruth", worked: ["ACME FOODS"])], [])
  confirm(edit records, Name("Acme"), Name("Acme Foods"))
  expect people.everyone(records).map(person => Name("Acme").is_among(person.employers))
    == [true, false, true]
}

test "a slip or an abbreviation is noticed outside the Latin alphabet" {
  (one, other) = each(
    ("Сбербанк", "Сбербнк"),
    ("Сбербанк", "Сберабнк"),
    ("МГУ", "Московский Государственный Университет"),
  )
  expect are_alike(Name(one), Name(other))
}
