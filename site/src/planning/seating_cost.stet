// What a seating costs. Both of the searches for pairs go by this.
import ./puzzle { Puzzle, PuzzleCase }
import ./search
import ./seating { Move, Seating }

// Parting a pair costs as much as moving this many cases.
const moves_per_parting = 10

// Each field matters more than all those after it.
pub type Cost {
  newly_open_pinned: Int = 0,
  open_pinned: Int = 0,
  newly_open: Int = 0,
  open: Int = 0,
  unevenness_and_upheaval: Int,
}

pub Cost is Ordered

// A change to this or to `upheaval` needs the same change to `saving_of`.
pub fn cost_of(seating: Seating, puzzle: Puzzle) -> Cost {
  unevenness = search.unevenness(seating.hours_by_desk(puzzle))
  var cost = Cost { unevenness_and_upheaval: unevenness + upheaval(seating, puzzle) }

  for position, case in puzzle.cases {
    if seating.desk_of_case[position] is not none { continue }
    cost.open += 1
    cost.open_pinned += Int(case.is_pinned)
    cost.newly_open += Int(case.held_by is not none)
    cost.newly_open_pinned += Int(case.is_pinned and case.held_by is not none)
  }

  cost
}

// Prices the changes to the present teams.
fn upheaval(seating: Seating, puzzle: Puzzle) -> Int {
  if not puzzle.minds_changes { return 0 }

  var moved = 0
  for position, case in puzzle.cases {
    if case.held_by is some(duo) and seating.desk_of_case[position] is some(desk) {
      moved += Int(not seating.is_at(duo, desk))
    }
  }

  parted = puzzle.present_pairs.count(
    ((one, other)) => seating.seat_of(one) / 2 != seating.seat_of(other) / 2
  )
  (moved + moves_per_parting * parted) * price_of_moving(puzzle)
}

// At this price, two pairs only trade cases if their hours are more than half a typical case apart.
fn price_of_moving(puzzle: Puzzle) -> Int { 1 + puzzle.typical_hours * puzzle.typical_hours / 16 }

// Returns how far a move would lower the cost, where changes are minded. `hours` are the seating's,
// by desk. This must agree exactly with `cost_of`, and a test holds it to that. It looks only at
// the move's two desks, since pricing a whole seating for every move would be far too slow.
pub fn saving_of(move: Move, seating: Seating, puzzle: Puzzle, hours: [Int]) -> Int {
  var shifted = puzzle.cases[move.case].hours
  var returns = returns_by(seating, puzzle.cases[move.case], move.from, move.to)
  if move.exchange is some(other) {
    shifted -= puzzle.cases[other].hours
    returns += returns_by(seating, puzzle.cases[other], move.to, move.from)
  }

  // The total stays the same, so unevenness falls by as much as the squares of the two desks'
  // hours.
  evening_out = 2 * shifted * (hours[move.from] - hours[move.to] - shifted)
  evening_out + returns * price_of_moving(puzzle)
}

// This is 1 if the case would go back to its old pair, and -1 if it would leave them.
fn returns_by(seating: Seating, case: PuzzleCase, from: Int, to: Int) -> Int {
  holders = case.held_by else return 0
  Int(seating.is_at(holders, to)) - Int(seating.is_at(holders, from))
}
