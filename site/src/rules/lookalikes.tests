import ./fixtures { clinic_of, student, supervisor }

test "shortened, reordered and mistyped names look alike" {
  (one, other) = each(
    ("Acme", "Acme Foods Inc."),
    ("J. Doe", "Jane Doe"),
    ("Doe, Jane", "Jane Doe"),
    ("DMV", "Department of Motor Vehicles"),
    ("Harbor Property Group", "Harbor Property Management"),
    ("Meridian", "Meridain"),
    ("Meridian", "Meridien"),
    ("Harbor", "Harbour"),
    ("Walgreen", "Walgreens"),
  )

  expect are_alike(Name(one), Name(other)) and are_alike(Name(other), Name(one))
}

test "names that share only a word or a few letters don't" {
  (one, other) = each(
    ("Meridian Bank", "Union Bank"),
    ("J. Doe", "Mary Doe"),
    ("Bolt", "Colt"),
    ("Meridian", "Mediator"),
    ("The Company", "Acme"),
  )
  expect not are_alike(Name(one), Name(other)) and not are_alike(Name(other), Name(one))
}

test "it doesn't matter which name comes first" (one: Text, other: Text) {
  expect are_alike(Name(one), Name(other)) == are_alike(Name(other), Name(one))
}

test "a confirmed name is added for each student and supervisor who has that employer" {
  students = [student("Ana", worked: ["Acme Foods"]), student("Ben", worked: ["Bolt"])]
  var records = clinic_of(students, [supervisor("Ruth", worked: ["ACME FOODS"])], [])
  confirm(edit records, Name("Acme"), Name("Acme Foods"))
  expect people.everyone(records).map(person => Name("Acme").is_among(person.employers))
    == [true, false, true]
}
