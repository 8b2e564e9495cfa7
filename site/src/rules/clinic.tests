import ./fixtures { clinic_of, four_students, matter, pair_of, supervisor }

fn clinic_of_four() -> Clinic {
  clinic_of(
    four_students(),
    [supervisor("Ruth"), supervisor("Sam")],
    [matter("Wren", pinned: [0, 1], pinned_supervisor: 1)],
  )
}

test "a new pinned pair replaces those that its students were in" {
  var clinic = clinic_of_four()
  clinic.pin_pair(pair_of(0, 1))
  clinic.pin_pair(pair_of(2, 3))
  clinic.pin_pair(pair_of(2, 1))
  expect clinic.pinned_pairs == [pair_of(1, 2)]
}

test "pinned partners are offered to nobody else" {
  var clinic = clinic_of_four()
  expect clinic.possible_pairs().size == 6
  clinic.pin_pair(pair_of(0, 2))
  expect clinic.possible_pairs() == [pair_of(0, 2), pair_of(1, 3)]
}

test "someone who leaves takes only their own pins with them" {
  var clinic = clinic_of_four()
  clinic.pinned_pairs = [pair_of(0, 1), pair_of(2, 3)]
  clinic.remove_student(StudentId(0))
  clinic.remove_supervisor(SupervisorId(0))
  expect clinic.pinned_pairs == [pair_of(2, 3)]
  expect clinic.cases.values() == [matter("Wren", pinned: [1], pinned_supervisor: 1)]
  clinic.remove_supervisor(SupervisorId(1))
  expect clinic.cases.values() == [matter("Wren", pinned: [1])]
}
