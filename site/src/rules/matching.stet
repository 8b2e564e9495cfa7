// Shares out one day's hearings among the supervisors. Here each is known by its position, since
// the planner asks this many thousands of times.

// Whether a supervisor may attend a hearing.
pub type Fit = barred | if_own | free

// Who attends each hearing, if anyone does.
pub type Seats = List<Int?>

// `fits` has a row for each hearing and a column for each supervisor, and `owners` has each
// hearing's own supervisor. Covers as many hearings as can be, and then gives as many as it can
// their own.
//
// It's an auction. Each hearing bids for the supervisor who is worth most to it at the going price,
// which then rises by one. A hearing that's outbid tries again, until nobody is worth their price.
pub fn best(fits: [List<Fit>], owners: [Int], supervisor_count: Size) -> Seats {
  require owners.size == fits.size and every row in fits { row.size == supervisor_count }
  claim is_allowed(fits, owners, result)
  claim every other: Seats {
    if is_allowed(fits, owners, other) { is_as_good(owners, result, other) }
  }

  // The harm: a hearing goes without, while someone who could attend it has nothing to do.
  claim every hearing, row in fits {
    every supervisor, fit in row {
      if result[hearing] is none and may_sit(fit, supervisor == owners[hearing]) {
        result.has(some(supervisor))
      }
    }
  }

  unit = min(fits.size, supervisor_count) + 1
  var seats: Seats = List.filled(fits.size, none)
  var prices = List.filled(supervisor_count, 0)
  for newcomer in 0..fits.size {
    var bidder = newcomer
    while best_buy(fits[bidder], owners[bidder], prices, unit) is some(supervisor) {
      outbid = seats.find(some(supervisor))
      seats[bidder] = supervisor
      prices[supervisor] += 1
      bidder = outbid else break
      seats[bidder] = none
    }
  }

  seats
}

// `unit` is more than the number of hearings that can be covered. So covering one is worth more
// than all the own supervisors together, and one of those more than all the last bids of one.
fn worth(fit: Fit, is_own: Bool, unit: Int) -> Int {
  match fit {
    :if_own | :free if is_own => unit * unit + unit
    :free => unit * unit
    else => 0
  }
}

fn best_buy(row: [Fit], owner: Int, prices: [Int], unit: Int) -> Int? {
  var found: Int? = none, most = 0
  for supervisor, fit in row {
    gain = worth(fit, supervisor == owner, unit) - prices[supervisor]
    if gain > most { (found, most) = (supervisor, gain) }
  }

  found
}

pub spec fn may_sit(fit: Fit, is_own: Bool) -> Bool { fit == :free or (fit == :if_own and is_own) }

pub spec fn is_allowed(fits: [List<Fit>], owners: [Int], seats: [Int?]) -> Bool {
  seats.size == fits.size and every hearing, seat in seats {
    if seat is some(supervisor) {
      fits[hearing].get(supervisor) is some(fit)
        and may_sit(fit, supervisor == owners[hearing])
        and every other in 0..seats.size { other == hearing or seats[other] != seat }
    }
  }
}

pub spec fn covered(seats: [Int?]) -> Int { seats.count(seat => seat is not none) }

pub spec fn with_own(owners: [Int], seats: [Int?]) -> Int {
  range_list(0, seats.size).count(hearing => seats[hearing] == owners[hearing])
}

pub spec fn is_as_good(owners: [Int], seats: [Int?], other: [Int?]) -> Bool {
  covered(other) <= covered(seats)
    and if covered(other) == covered(seats) { with_own(owners, other) <= with_own(owners, seats) }
}
