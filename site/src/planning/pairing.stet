// Chooses the pairs and their cases together, since who should be partners depends on what the
// cases need.
import ../rules/clinic { CaseId, Pair }
import ../rules/term { Term }
import ./polishing { polished }
import ./puzzle { Puzzle }
import ./reseating { reseated }
import ./seating { Seating }
import ./seating_cost { cost_of }

pub data Pairing { pairs: List<Pair>, holders: Map<CaseId, Pair> }

pub fn choose_pairs(term: Term, steps: Size, minds_changes: Bool = true) -> Pairing {
  puzzle = Puzzle(term, minds_changes: minds_changes)
  Pairing.from_seating(best_seating(puzzle, steps), puzzle)
}

fn best_seating(puzzle: Puzzle, steps: Size) -> Seating {
  present = Seating(puzzle)
  if puzzle.cases.is_empty() { return present }

  found = reseated(present, puzzle, steps)
  has_teams_to_keep = puzzle.minds_changes and puzzle.cases.any(case => case.held_by is not none)
  if not has_teams_to_keep { return found }

  // The random search keeps whatever it happened to move or part on the way to its best plan, so a
  // few moves from the present teams may do better.
  (gentle, bold) = (polished(present, puzzle), polished(found, puzzle))
  if cost_of(bold, puzzle) < cost_of(gentle, puzzle) { bold } else { gentle }
}

fn Pairing.from_seating(seating: Seating, puzzle: Puzzle) -> Pairing {
  pairs = seating.seats.chunks(2)
    .filter(desk => desk.size == 2)
    .map(desk => Pair.between(puzzle.students[desk[0]], puzzle.students[desk[1]]))
  var holders = Map<CaseId, Pair>()
  for case, place in seating.desk_of_case {
    if place is some(desk) { holders[puzzle.cases[case].id] = pairs[desk] }
  }

  Pairing { pairs, holders }
}
