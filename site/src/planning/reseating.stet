// The random search for pairs. It's the only one that changes who is whose partner.
import random { Rng }
import ./puzzle { Duo, Puzzle }
import ./search
import ./seating { Seating }
import ./seating_cost { cost_of }

type Alteration = form_pair_for_case | form_any_pair | trade_caseloads | move_case | trade_cases

// One that's listed twice is drawn twice as often.
const alterations: List<Alteration> = [
  :form_pair_for_case,
  :form_any_pair,
  :trade_caseloads,
  :move_case,
  :move_case,
  :trade_cases,
  :trade_cases,
]

pub fn reseated(start: Seating, puzzle: Puzzle, steps: Size) -> Seating {
  search.improve(
    start,
    steps,
    it => cost_of(it, puzzle),
    (it, rng) => alter(edit it, puzzle, edit rng),
  )
}

// Makes one random change, and then moves whichever cases no longer fit.
fn alter(edit seating: Seating, puzzle: Puzzle, edit rng: Rng) {
  (case_count, desk_count) = (puzzle.cases.size, seating.desk_count())
  chosen = rng.below(case_count)
  match alterations[rng.below(alterations.size)] {
    :form_pair_for_case => {
      desk = unite(edit seating, search.pick(puzzle.cases[chosen].able, edit rng), edit rng)
      seating.desk_of_case[chosen] = desk
    }
    :form_any_pair =>
      _ = unite(edit seating, search.pick(puzzle.possible_pairs, edit rng), edit rng)
    :trade_caseloads => trade_caseloads(edit seating, rng.below(desk_count), rng.below(desk_count))
    :move_case => seating.desk_of_case[chosen] = rng.below(desk_count)
    :trade_cases => seating.desk_of_case.swap(chosen, rng.below(case_count))
  }

  // The chosen case is checked last, so that it can push a rival off its new desk.
  for offset in 1..=case_count {
    case = (chosen + offset) % case_count
    if seating.desk_of_case[case] is some(desk) and not seating.fits(puzzle, case, desk) {
      seating.desk_of_case[case] = none
    }
  }

  seating.place_open_cases(puzzle)
}

// Seats two students together, by having one change places with the other's neighbor. Returns
// their desk.
fn unite(edit seating: Seating, duo: Duo, edit rng: Rng) -> Int {
  var staying = seating.seat_of(duo.0), moving = seating.seat_of(duo.1)
  if rng.chance(0.5) { (staying, moving) = (moving, staying) }
  if staying / 2 == seating.desk_count() { (staying, moving) = (moving, staying) }
  seating.seats.swap(moving, if staying % 2 == 0 { staying + 1 } else { staying - 1 })
  staying / 2
}

fn trade_caseloads(edit seating: Seating, one: Int, other: Int) {
  for edit place in seating.desk_of_case {
    if place == one { place = other } else if place == other { place = one }
  }
}
