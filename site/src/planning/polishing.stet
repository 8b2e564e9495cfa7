// The exhaustive search for pairs, which tries every move of one case and every trade of two.
import ./puzzle { Puzzle }
import ./seating { Move, Seating }
import ./seating_cost { saving_of }

// Makes the move that lowers the cost most, until none would. Returning a case to its old pair
// always does if the hours stay as even, so no such return is left.
pub fn polished(take seating: Seating, puzzle: Puzzle) -> Seating {
  loop {
    move = best_move(seating, puzzle) else return seating
    seating.make(move)
    seating.place_open_cases(puzzle)
  }
}

fn best_move(seating: Seating, puzzle: Puzzle) -> Move? {
  hours = seating.hours_by_desk(puzzle)
  var best: Move? = none, best_saving = 0
  each_move(seating, move => {
    saving = saving_of(move, seating, puzzle, hours)
    if saving > best_saving and is_allowed(move, seating, puzzle) {
      (best, best_saving) = (move, saving)
    }
  })

  best
}

pub fn each_move(seating: Seating, visit: fn(Move)) {
  for case, place in seating.desk_of_case {
    from = place else continue
    for to in 0..seating.desk_count() {
      if to != from { visit(Move { case, from, to, exchange: none }) }
    }

    for other in 0..case {
      if seating.desk_of_case[other] is some(to) and to != from {
        visit(Move { case, from, to, exchange: other })
      }
    }
  }
}

fn is_allowed(move: Move, seating: Seating, puzzle: Puzzle) -> Bool {
  var next = copy seating
  next.make(move)
  if move.exchange is some(other) and not next.fits(puzzle, other, move.from) { return false }
  next.fits(puzzle, move.case, move.to)
}
