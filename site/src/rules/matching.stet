// Shares out one day's hearings among the supervisors. Here each is known by its position, since
// the planner asks this many thousands of times.

// Whether a supervisor may attend a hearing.
pub type Fit = barred | if_own | free

// Who attends each hearing, if anyone does.
pub type Seats = List<Int?>

// `fits` has a row for each hearing and a column for each supervisor, and `owners` has each
// hearing's own supervisor. Covers as many hearings as can be, and then gives as many as it can
// their own.
//
// It's an auction. Each hearing bids for the supervisor who is worth most to it at the going price,
// which then rises by one. A hearing that's outbid tries again, until nobody is worth their price.
pub fn best(fits: [List<Fit>], owners: [Int], supervisor_count: Size) -> Seats {
  require owners.size == fits.size and every row in fits { row.size == supervisor_count }
  claim is_allowed(fits, owners, result)
  claim every other: Seats {
    if is_allowed(fits, owners, other) { is_as_good(owners, result, other) }
  }

  // The harm: a hearing goes without, while someone who could attend it has nothing to do.
  claim leaves_nobody_idle(fits, owners, result)

  unit = min(fits.size, supervisor_count) + 1
  var seats: Seats = List.filled(fits.size, none)
  var prices = List.filled(supervisor_count, 0)
  for newcomer in 0..fits.size {
    // With the next, this makes the final prices a proof that no other seating is better.
    invariant is_market(fits, owners, seats, prices, supervisor_count)

    // No hearing that has had its turn wants to bid again.
    invariant every it in 0..newcomer { is_content(fits[it], owners[it], seats[it], prices, unit) }
    invariant every it in newcomer..fits.size { seats[it] is none }

    var bidder = newcomer
    while best_buy(fits[bidder], owners[bidder], prices, unit) is some(supervisor) {
      invariant is_market(fits, owners, seats, prices, supervisor_count)
      invariant 0 <= bidder <= newcomer and seats[bidder] is none
      invariant every it in 0..=newcomer {
        it == bidder or is_content(fits[it], owners[it], seats[it], prices, unit)
      }

      outbid = seats.find(some(supervisor))
      seats[bidder] = supervisor
      prices[supervisor] += 1
      bidder = outbid else break
      seats[bidder] = none
    }
  }

  prove every other: Seats {
    if is_allowed(fits, owners, other) { is_as_good(owners, seats, other) }
  } by {
    nothing_is_better(fits, owners, seats, prices, unit, other)
  }

  seats
}

// `unit` is more than the number of hearings that can be covered. So covering one is worth more
// than all the own supervisors together, and one of those more than all the last bids of one.
fn worth(fit: Fit, is_own: Bool, unit: Int) -> Int {
  claim result == value_of(fit, is_own, unit)

  match fit {
    :if_own | :free if is_own => unit * unit + unit
    :free => unit * unit
    else => 0
  }
}

fn best_buy(row: [Fit], owner: Int, prices: [Int], unit: Int) -> Int? {
  require prices.size == row.size
  claim if result is some(it) {
    0 <= it < row.size and gain_from(row, owner, result, prices, unit) > 0
  }

  claim every it in 0..row.size {
    gain_from(row, owner, it, prices, unit) <= gain_from(row, owner, result, prices, unit)
  }

  var found: Int? = none, most = 0
  for supervisor, fit in row {
    invariant most == gain_from(row, owner, found, prices, unit)

    gain = worth(fit, supervisor == owner, unit) - prices[supervisor]
    if gain > most { (found, most) = (supervisor, gain) }
  }

  found
}

pub spec fn may_sit(fit: Fit, is_own: Bool) -> Bool { fit == :free or (fit == :if_own and is_own) }

pub spec fn is_allowed(fits: [List<Fit>], owners: [Int], seats: [Int?]) -> Bool {
  seats.size == fits.size and every hearing, seat in seats {
    if seat is some(supervisor) {
      fits[hearing].get(supervisor) is some(fit)
        and may_sit(fit, supervisor == owners[hearing])
        and every other in 0..seats.size { other == hearing or seats[other] != seat }
    }
  }
}

pub spec fn leaves_nobody_idle(fits: [List<Fit>], owners: [Int], seats: [Int?]) -> Bool {
  every hearing, row in fits {
    every supervisor, fit in row {
      if seats[hearing] is none and may_sit(fit, supervisor == owners[hearing]) {
        seats.has(some(supervisor))
      }
    }
  }
}

pub spec fn covered(seats: [Int?]) -> Int { seats.count(seat => seat is not none) }

pub spec fn with_own(owners: [Int], seats: [Int?]) -> Int {
  range_list(0, seats.size).count(hearing => seats[hearing] == owners[hearing])
}

pub spec fn is_as_good(owners: [Int], seats: [Int?], other: [Int?]) -> Bool {
  covered(other) <= covered(seats)
    and if covered(other) == covered(seats) { with_own(owners, other) <= with_own(owners, seats) }
}

// The rest shows that when the bidding stops, no other seating is better.

spec fn value_of(fit: Fit, is_own: Bool, unit: Int) -> Int {
  if not may_sit(fit, is_own) { 0 } else if is_own { unit * unit + unit } else { unit * unit }
}

spec fn price_of(prices: [Int], seat: Int?) -> Int {
  supervisor = seat else return 0
  prices.get(supervisor) else 0
}

spec fn gain_from(row: [Fit], owner: Int, seat: Int?, prices: [Int], unit: Int) -> Int {
  supervisor = seat else return 0
  value_of(row.get(supervisor) else :barred, supervisor == owner, unit) - price_of(prices, seat)
}

// Only a supervisor who has been won has a price.
spec fn is_market(
  fits: [List<Fit>],
  owners: [Int],
  seats: [Int?],
  prices: [Int],
  count: Int,
) -> Bool {
  is_allowed(fits, owners, seats) and prices.size == count and every supervisor, price in prices {
    price == 0 or (price > 0 and seats.has(some(supervisor)))
  }
}

// Apart from its own last bid, a hearing would gain nothing by having anyone else, or nobody.
spec fn is_content(row: [Fit], owner: Int, seat: Int?, prices: [Int], unit: Int) -> Bool {
  gain = gain_from(row, owner, seat, prices, unit) + Int(seat is not none)
  gain >= 0 and every it in 0..row.size { gain_from(row, owner, it, prices, unit) <= gain }
}

// Any other seating gains no more at these prices and pays no more, so it's worth no more.
proof fn nothing_is_better(
  fits: [List<Fit>],
  owners: [Int],
  seats: [Int?],
  prices: [Int],
  unit: Int,
  other: [Int?],
) {
  require owners.size == fits.size and every row in fits { row.size == prices.size }
  require unit == min(fits.size, prices.size) + 1
  require is_market(fits, owners, seats, prices, prices.size) and is_allowed(fits, owners, other)
  require every it in 0..fits.size { is_content(fits[it], owners[it], seats[it], prices, unit) }
  claim is_as_good(owners, seats, other)

  gains_no_more(fits, owners, seats, prices, unit, other, fits.size)
  pays_no_more(prices, seats, other)
  covers_few(seats, prices.size)
  in_order_of_worth(
    unit,
    covered(seats),
    with_own(owners, seats),
    covered(other),
    with_own(owners, other),
  )
}

spec fn owns_before(owners: [Int], seats: [Int?], end: Int) -> Int {
  range_list(0, end).count(hearing => seats[hearing] == owners[hearing])
}

spec fn gain_before(owners: [Int], seats: [Int?], prices: [Int], unit: Int, end: Int) -> Int {
  unit * unit * covered(seats[..end])
    + unit * owns_before(owners, seats, end)
    - seats[..end].sum(it => price_of(prices, it))
}

proof fn gain_grows(
  fits: [List<Fit>],
  owners: [Int],
  seats: [Int?],
  prices: [Int],
  unit: Int,
  at: Int,
) {
  require owners.size == fits.size and 0 <= at < fits.size and is_allowed(fits, owners, seats)
  claim gain_before(owners, seats, prices, unit, at + 1)
    == gain_before(owners, seats, prices, unit, at)
      + gain_from(fits[at], owners[at], seats[at], prices, unit)
}

proof fn gains_no_more(
  fits: [List<Fit>],
  owners: [Int],
  seats: [Int?],
  prices: [Int],
  unit: Int,
  other: [Int?],
  end: Int,
) {
  require owners.size == fits.size and 0 <= end <= fits.size
  require is_allowed(fits, owners, seats) and is_allowed(fits, owners, other)
  require every it in 0..fits.size { is_content(fits[it], owners[it], seats[it], prices, unit) }
  claim gain_before(owners, other, prices, unit, end)
    <= gain_before(owners, seats, prices, unit, end) + covered(seats[..end])

  if end == 0 { return }
  gains_no_more(fits, owners, seats, prices, unit, other, end - 1)
  gain_grows(fits, owners, seats, prices, unit, end - 1)
  gain_grows(fits, owners, other, prices, unit, end - 1)
}

spec fn seats_nobody_twice(seats: [Int?]) -> Bool {
  every later in 0..seats.size {
    every earlier in 0..later { seats[later] is none or seats[earlier] != seats[later] }
  }
}

proof fn pays_no_more(prices: [Int], seats: [Int?], other: [Int?]) {
  require seats_nobody_twice(other) and every price in prices { price >= 0 }
  require every seat in other { price_of(prices, seat) == 0 or seats.has(seat) }
  claim other.sum(it => price_of(prices, it)) <= seats.sum(it => price_of(prices, it))

  last = other.last() else return
  if price_of(prices, last) > 0 and seats.find(last) is some(at) {
    pays_no_more(prices, seats.without(at), other[..other.size - 1])
  } else {
    pays_no_more(prices, seats, other[..other.size - 1])
  }
}

proof fn covers_few(seats: [Int?], count: Int) {
  require count >= 0 and seats_nobody_twice(seats)
  require every seat in seats {
    if seat is some(it) { 0 <= it < count }
  }

  claim covered(seats) <= count

  pigeonhole_in_range(seats.filter(seat => seat is not none), seat => seat else 0, 0, count)
}

proof fn in_order_of_worth(unit: Int, cover: Int, own: Int, other_cover: Int, other_own: Int) {
  require 0 <= own <= cover < unit and 0 <= other_own
  require unit * unit * other_cover + unit * other_own <= unit * unit * cover + unit * own + cover
  claim other_cover < cover or (other_cover == cover and other_own <= own)
}
