// Chooses the pairs and their cases together, since who should be partners depends on what the
// cases need. The students sit two to a desk, and each case lies on one desk or on none.
import random { Rng }
import ../rules/clinic { CaseId, Pair }
import ../rules/term { Term }
import ./puzzle { Duo, PuzzleCase, Puzzle }
import ./search

// Desk 0 has seats 0 and 1, and so on. With an odd number of students, the last seat has no desk.
type Seating { seats: List<Int>, desk_of_case: List<Int?> }

// Each field matters more than all those after it.
type Cost {
  newly_open_pinned: Int = 0,
  open_pinned: Int = 0,
  newly_open: Int = 0,
  open: Int = 0,
  unevenness_and_upheaval: Int,
}

Cost is Ordered

// Takes a case to another desk, and perhaps brings one of that desk's back.
type Move { case: Int, from: Int, to: Int, exchange: Int? }

pub data Pairing { pairs: List<Pair>, holders: Map<CaseId, Pair> }

pub fn choose_pairs(term: Term, steps: Size, minds_changes: Bool = true) -> Pairing {
  puzzle = Puzzle(term)
  var seating = Seating(puzzle)
  if not puzzle.cases.is_empty() {
    seating = search.improve(
      seating,
      steps,
      it => it.cost(puzzle, minds_changes),
      (it, rng) => it.alter(puzzle, edit rng),
    )
  }

  // The search keeps whatever it happened to move or part on the way to its best plan, so a few
  // moves from the present teams may do better.
  if minds_changes and puzzle.cases.any(case => case.held_by is not none) {
    (gentle, bold) = (polished(Seating(puzzle), puzzle), polished(seating, puzzle))
    seating = if bold.cost(puzzle, true) < gentle.cost(puzzle, true) { bold } else { gentle }
  }

  pairs = seating.seats.chunks(2)
    .filter(desk => desk.size == 2)
    .map(desk => Pair.between(puzzle.students[desk[0]], puzzle.students[desk[1]]))
  var holders = Map<CaseId, Pair>()
  for case, place in seating.desk_of_case {
    if place is some(desk) { holders[puzzle.cases[case].id] = pairs[desk] }
  }

  Pairing { pairs, holders }
}

// Starts from the present pairs and teams.
fn Seating.new(puzzle: Puzzle) -> Seating {
  var seats = puzzle.present_pairs.flat_map(((one, other)) => [one, other])
  for student in 0..puzzle.students.size {
    if not seats.has(student) { seats.push(student) }
  }

  desk_of_case: List<Int?> = puzzle.cases.map(case => puzzle.present_pairs.find(try case.held_by))
  var seating = Seating { seats, desk_of_case }
  seating.place_open_cases(puzzle)
  seating
}

fn Seating.desk_count(self) -> Size { @seats.size / 2 }
fn Seating.duo_at(self, desk: Int) -> Duo { (@seats[2 * desk], @seats[2 * desk + 1]) }

fn Seating.seat_of(self, student: Int) -> Int {
  @seats.find(student) else panic("every student has a seat")
}

fn Seating.is_at(self, duo: Duo, desk: Int) -> Bool {
  (one, other) = @duo_at(desk)
  duo == (one, other) or duo == (other, one)
}

fn Seating.fits(self, puzzle: Puzzle, case: Int, desk: Int) -> Bool {
  (one, other) = @duo_at(desk)
  puzzle.cases[case].is_able[one][other] and puzzle.cases[case].hearings.all(hearing => {
    booked = hearing.rivals.count(rival => @desk_of_case[rival] == desk)
    booked < Int(hearing.is_free[one]) + Int(hearing.is_free[other])
  })
}

fn Seating.hours_by_desk(self, puzzle: Puzzle) -> List<Int> {
  var hours = List.filled(@desk_count(), 0)
  for case, place in @desk_of_case {
    if place is some(desk) { hours[desk] += puzzle.cases[case].hours }
  }

  hours
}

// Puts each open case on the least busy desk that it fits.
fn Seating.place_open_cases(edit self, puzzle: Puzzle) {
  var hours = @hours_by_desk(puzzle)
  for case in 0..puzzle.cases.size {
    if @desk_of_case[case] is not none { continue }
    desks = List.filled_by(@desk_count(), desk => desk).filter(desk => @fits(puzzle, case, desk))
    lightest = desks.min_by(desk => hours[desk]) else continue
    @desk_of_case[case] = lightest
    hours[lightest] += puzzle.cases[case].hours
  }
}

// Seats two students together, by having one change places with the other's neighbor. Returns
// their desk.
fn Seating.unite(edit self, duo: Duo, edit rng: Rng) -> Int {
  var staying = @seat_of(duo.0), moving = @seat_of(duo.1)
  if rng.chance(0.5) { (staying, moving) = (moving, staying) }
  if staying / 2 == @desk_count() { (staying, moving) = (moving, staying) }
  @seats.swap(moving, if staying % 2 == 0 { staying + 1 } else { staying - 1 })
  staying / 2
}

fn Seating.trade_caseloads(edit self, one: Int, other: Int) {
  for edit place in @desk_of_case {
    if place == one { place = other } else if place == other { place = one }
  }
}

// Makes one random change, and then moves whichever cases no longer fit.
fn Seating.alter(edit self, puzzle: Puzzle, edit rng: Rng) {
  chosen = rng.below(puzzle.cases.size)
  match rng.below(7) {
    0 => @desk_of_case[chosen] = @unite(search.pick(puzzle.cases[chosen].able, edit rng), edit rng)
    1 => _ = @unite(search.pick(puzzle.possible_pairs, edit rng), edit rng)
    2 => @trade_caseloads(rng.below(@desk_count()), rng.below(@desk_count()))
    3 | 4 => @desk_of_case[chosen] = rng.below(@desk_count())
    else => @desk_of_case.swap(chosen, rng.below(puzzle.cases.size))
  }

  // The chosen case is checked last, so that it can push a rival off its new desk.
  for offset in 1..=puzzle.cases.size {
    case = (chosen + offset) % puzzle.cases.size
    if @desk_of_case[case] is some(desk) and not @fits(puzzle, case, desk) {
      @desk_of_case[case] = none
    }
  }

  @place_open_cases(puzzle)
}

fn Seating.cost(self, puzzle: Puzzle, minds_changes: Bool) -> Cost {
  upheaval = if minds_changes { @upheaval(puzzle) } else { 0 }
  var cost = Cost { unevenness_and_upheaval: search.unevenness(@hours_by_desk(puzzle)) + upheaval }

  for position, case in puzzle.cases {
    if @desk_of_case[position] is not none { continue }
    cost.open += 1
    cost.open_pinned += Int(case.is_pinned)
    cost.newly_open += Int(case.held_by is not none)
    cost.newly_open_pinned += Int(case.is_pinned and case.held_by is not none)
  }

  cost
}

// Prices the changes to the present teams. At this price, two pairs only trade cases if their
// hours are more than half a typical case apart. Parting a pair costs as much as moving ten cases.
fn Seating.upheaval(self, puzzle: Puzzle) -> Int {
  var moved = 0
  for position, case in puzzle.cases {
    if case.held_by is some(duo)
        and @desk_of_case[position] is some(desk)
        and not @is_at(duo, desk) {
      moved += 1
    }
  }

  parted = puzzle.present_pairs.count(((one, other)) => @seat_of(one) / 2 != @seat_of(other) / 2)
  (moved + 10 * parted) * price_of_moving(puzzle)
}

fn price_of_moving(puzzle: Puzzle) -> Int {
  typical_hours = puzzle.cases.sum(case => case.hours) / puzzle.cases.size
  1 + typical_hours * typical_hours / 16
}

// Makes the move that lowers the cost most, until none would. Returning a case to its old pair
// always does if the hours stay as even, so no such return is left.
fn polished(take seating: Seating, puzzle: Puzzle) -> Seating {
  loop {
    move = seating.best_move(puzzle) else return seating
    seating.make(move)
    seating.place_open_cases(puzzle)
  }
}

fn Seating.best_move(self, puzzle: Puzzle) -> Move? {
  (hours, price) = (@hours_by_desk(puzzle), price_of_moving(puzzle))
  var best: Move? = none, best_saving = 0
  @each_move(move => {
    var shifted = puzzle.cases[move.case].hours
    var returns = @returns_by(puzzle.cases[move.case], move.from, move.to)
    if move.exchange is some(other) {
      shifted -= puzzle.cases[other].hours
      returns += @returns_by(puzzle.cases[other], move.to, move.from)
    }

    // The first term is how far the squares of the two desks' hours fall.
    saving = 2 * shifted * (hours[move.from] - hours[move.to] - shifted) + returns * price
    if saving > best_saving and @allows(puzzle, move) { (best, best_saving) = (move, saving) }
  })

  best
}

fn Seating.each_move(self, visit: fn(Move)) {
  for case, place in @desk_of_case {
    from = place else continue
    for to in 0..@desk_count() {
      if to != from { visit(Move { case, from, to, exchange: none }) }
    }

    for other in 0..case {
      if @desk_of_case[other] is some(to) and to != from {
        visit(Move { case, from, to, exchange: other })
      }
    }
  }
}

// This is 1 if the case would go back to its old pair, and -1 if it would leave them.
fn Seating.returns_by(self, case: PuzzleCase, from: Int, to: Int) -> Int {
  holders = case.held_by else return 0
  Int(@is_at(holders, to)) - Int(@is_at(holders, from))
}

fn Seating.allows(self, puzzle: Puzzle, move: Move) -> Bool {
  var next = copy self
  next.make(move)
  if move.exchange is some(other) and not next.fits(puzzle, other, move.from) { return false }
  next.fits(puzzle, move.case, move.to)
}

fn Seating.make(edit self, move: Move) {
  @desk_of_case[move.case] = move.to
  if move.exchange is some(other) { @desk_of_case[other] = move.from }
}
