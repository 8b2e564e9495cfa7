import random
import ../rules/drawn { busy_term, doubtful_clinic, haphazard_term }
import ./polishing { each_move }

// The cases are shuffled, so that some are with their old pairs and some aren't.
test "what a move is said to save is just how far it lowers the cost" (seed: u32, has_pins: Bool) {
  var rng = random.new(seed)
  puzzle =
    Puzzle(if has_pins { haphazard_term(doubtful_clinic(seed), seed) } else { busy_term(seed) })
  var seating = Seating(puzzle)
  if rng.chance(0.3) { rng.shuffle(edit seating.seats) }
  rng.shuffle(edit seating.desk_of_case)

  before = cost_of(seating, puzzle)
  each_move(seating, move => {
    var next = copy seating
    next.make(move)
    saving = saving_of(move, seating, puzzle, seating.hours_by_desk(puzzle))
    expect cost_of(next, puzzle)
      == Cost { ..before, unevenness_and_upheaval: before.unevenness_and_upheaval - saving }
  })
}
