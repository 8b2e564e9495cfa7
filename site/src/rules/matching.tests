import random

// Returns how many hearings are covered, and how many by their own supervisor.
fn score(owners: [Int], seats: [Int?]) -> (Int, Int) {
  var own = 0
  for hearing, seat in seats { own += Int(seat == owners[hearing]) }
  (seats.count(seat => seat is not none), own)
}

// The slow model lists every way to seat the hearings.
fn every_seating(fits: [List<Fit>], owners: [Int]) -> List<Seats> {
  var found: List<Seats> = [[]]
  for hearing, row in fits {
    var longer = List<Seats>()
    for seats in found {
      longer.push(seats + [none])
      for supervisor, fit in row {
        is_able = fit == :free or (fit == :if_own and supervisor == owners[hearing])
        if is_able and not seats.has(some(supervisor)) { longer.push(seats + [some(supervisor)]) }
      }
    }

    found = longer
  }

  found
}

test "a day is shared out as well as trying every way would do it" {
  var rng = random.new(each(0..300))
  (hearing_count, supervisor_count) = (rng.below(7), 1 + rng.below(5))
  owners = List.filled_by(hearing_count, _ => rng.below(supervisor_count))
  fits = owners.map(_ => List.filled_by(supervisor_count, _ => Fit.all[rng.below(3)]))

  seats = best(fits, owners, supervisor_count)
  possible = every_seating(fits, owners)
  expect possible.has(seats)
  expect score(owners, seats) == possible.map(it => score(owners, it)).max()
}

// Each hearing can have its own supervisor or the next, and the last can only have the first.
test "one more hearing is covered even if every other has to give up its own supervisor" {
  size = each(2, 3, 12, 40)
  owners = List.filled_by(size, hearing => hearing % (size - 1))
  var fits = List.filled(size, List.filled(size, Fit.barred))
  for hearing, owner in owners {
    fits[hearing][owner] = :free
    if hearing < size - 1 { fits[hearing][owner + 1] = :free }
  }

  expect score(owners, best(fits, owners, size)) == (size, 1)
}

expect best([], [], 0) == []
