// One way to pair the students and share out the cases. The students sit two to a desk, and each
// case lies on one desk or on none.
import ./puzzle { Duo, Puzzle }

// Desk 0 has seats 0 and 1, and so on. With an odd number of students, the last seat has no desk.
pub data Seating { seats: List<Int>, desk_of_case: List<Int?> }

// Takes a case to another desk, and perhaps brings one of that desk's back.
pub data Move { case: Int, from: Int, to: Int, exchange: Int? }

// Starts from the present pairs and teams.
pub fn Seating.new(puzzle: Puzzle) -> Seating {
  var seats = puzzle.present_pairs.flat_map(((one, other)) => [one, other])
  for student in 0..puzzle.students.size {
    if not seats.has(student) { seats.push(student) }
  }

  desk_of_case: List<Int?> = puzzle.cases.map(case => puzzle.present_pairs.find(try case.held_by))
  var seating = Seating { seats, desk_of_case }
  seating.place_open_cases(puzzle)
  seating
}

pub fn Seating.desk_count(self) -> Size { @seats.size / 2 }
fn Seating.duo_at(self, desk: Int) -> Duo { (@seats[2 * desk], @seats[2 * desk + 1]) }

pub fn Seating.seat_of(self, student: Int) -> Int {
  @seats.find(student) else panic("every student has a seat")
}

pub fn Seating.is_at(self, duo: Duo, desk: Int) -> Bool {
  (one, other) = @duo_at(desk)
  duo == (one, other) or duo == (other, one)
}

pub fn Seating.fits(self, puzzle: Puzzle, case: Int, desk: Int) -> Bool {
  (one, other) = @duo_at(desk)
  puzzle.cases[case].is_able[one][other] and puzzle.cases[case].hearings.all(hearing => {
    booked = hearing.rivals.count(rival => @desk_of_case[rival] == desk)
    booked < Int(hearing.is_free[one]) + Int(hearing.is_free[other])
  })
}

pub fn Seating.hours_by_desk(self, puzzle: Puzzle) -> List<Int> {
  var hours = List.filled(@desk_count(), 0)
  for case, place in @desk_of_case {
    if place is some(desk) { hours[desk] += puzzle.cases[case].hours }
  }

  hours
}

// Puts each open case on the least busy desk that it fits.
pub fn Seating.place_open_cases(edit self, puzzle: Puzzle) {
  var hours = @hours_by_desk(puzzle)
  for case in 0..puzzle.cases.size {
    if @desk_of_case[case] is not none { continue }
    desks = List.filled_by(@desk_count(), desk => desk).filter(desk => @fits(puzzle, case, desk))
    lightest = desks.min_by(desk => hours[desk]) else continue
    @desk_of_case[case] = lightest
    hours[lightest] += puzzle.cases[case].hours
  }
}

pub fn Seating.make(edit self, move: Move) {
  @desk_of_case[move.case] = move.to
  if move.exchange is some(other) { @desk_of_case[other] = move.from }
}
