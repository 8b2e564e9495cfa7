// A general search by small random changes, known as late acceptance hill climbing. A change is
// kept if it's no worse than what the search had some steps ago, which lets it leave a dead end.
import random { Rng }

// Each round starts from the best value so far, after this many changes that are made blindly.
const jolts_before_round = [0, 40, 10, 3]

// Returns the cheapest value that it finds, which is `start` unless another is strictly cheaper.
// The seed is fixed, so the same start always gives the same answer.
pub fn improve<T: Copy + Owned, Cost: Copy + Owned + Ordered>(
  start: T,
  steps: Size,
  cost_of: fn(T) -> Cost,
  alter: fn(edit T, edit Rng),
) -> T {
  var rng = random.new(1)
  var best = copy start, best_cost = cost_of(start)
  for jolts in jolts_before_round {
    var current = copy best
    for _ in 0..jolts { alter(edit current, edit rng) }
    var cost = cost_of(current)
    var earlier_costs = List.filled(1 + steps / 200, cost)

    for step in 0..steps {
      var next = copy current
      alter(edit next, edit rng)
      next_cost = cost_of(next)
      slot = step % earlier_costs.size
      if next_cost < best_cost { (best, best_cost) = (next, next_cost) }
      if next_cost <= cost or next_cost <= earlier_costs[slot] {
        (current, cost) = (next, next_cost)
      }

      earlier_costs[slot] = cost
    }
  }

  best
}

pub fn pick<T: Copy>(choices: [T], edit rng: Rng) -> T {
  rng.choice(choices) else panic("the search is only given work that someone can take")
}

pub fn positions_where<T>(items: [T], is_wanted: fn(T) -> Bool) -> List<Int> {
  List.filled_by(items.size, position => position).filter(position => is_wanted(items[position]))
}

// Returns the sum of the squares of each load's distance from the average, which is 0 if they're
// all equal.
pub fn unevenness(loads: [Int]) -> Int {
  total = loads.sum()
  loads.sum(load => load * load) - total * total / loads.size
}

expect unevenness([30, 30, 30]) == 0
expect unevenness([10, 30, 50]) == 800
