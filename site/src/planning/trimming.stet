// A search may settle on more handovers than it needs. This tries every small way to do with fewer.
import ./rota { Draft, Rota }
import ./search

// Gives one case to one supervisor, which may make a handover or take one back.
type Assignment { case: Int, to: Int }

// Looks among the plans that take back one or two handovers, and those that have at most two. If
// one has fewer and would do as well, it takes the plan's place, until none is left that would.
pub fn trim(rota: Rota, take plan: Draft) -> Draft {
  loop { plan = with_fewer_handovers(rota, plan) else return plan }
}

fn with_fewer_handovers(rota: Rota, plan: Draft) -> Draft? {
  var possible = List<Assignment>(), returns = List<Assignment>()
  for position, case in rota.cases {
    holder = case.held_by else continue
    possible.extend(case.able
      .filter(to => to != holder)
      .map(to => Assignment { case: position, to }))
    if plan.chosen[position] != holder { returns.push(Assignment { case: position, to: holder }) }
  }

  for count in 1..=2 {
    if best_that_would_do(rota, plan, plan, returns, count) is some(found) { return found }
  }

  present = rota.draft(after(plan.chosen, returns))
  for count in 0..min(3, returns.size) {
    if best_that_would_do(rota, plan, present, possible, count) is some(found) { return found }
  }

  none
}

// Tries each way to make `count` of the assignments in `base`. One would do in place of the plan if
// it has no more unsupervised hearings, stand-ins or screens, and its hours are as even as the
// plan's or within a typical case of each other. The quickest tests come first.
fn best_that_would_do(
  rota: Rota,
  plan: Draft,
  base: Draft,
  assignments: [Assignment],
  count: Int,
) -> Draft? {
  (limit, base_cost) = (rota.cost(plan), rota.cost(base))
  to_gain = base_cost.unsupervised + base_cost.stand_ins - limit.unsupervised - limit.stand_ins
  most_uneven = search.unevenness(rota.hours(plan.chosen))
  base_hours = rota.hours(base.chosen)
  typical_hours = base_hours.sum() / rota.cases.size

  var best: Draft? = none
  each_way(assignments, count, way => {
    var hours = copy base_hours
    for assignment in way {
      hours[base.chosen[assignment.case]] -= rota.cases[assignment.case].hours
      hours[assignment.to] += rota.cases[assignment.case].hours
    }

    is_close = hours.all(one => hours.all(other => one - other <= typical_hours))
    if not is_close and search.unevenness(hours) > most_uneven { return }
    chosen = after(base.chosen, way)
    if rota.most_gained(base, chosen) < to_gain { return }

    var draft = copy base
    rota.redraft(edit draft, chosen)
    if draft.screened.size > plan.screened.size { return }
    cost = rota.cost(draft)
    if cost.unsupervised > limit.unsupervised or cost.stand_ins > limit.stand_ins { return }
    if not (best is some(other) and rota.cost(other) <= cost) { best = draft }
  })

  best
}

// Visits each choice of `count` assignments that are of different cases.
fn each_way(assignments: [Assignment], count: Int, visit: fn([Assignment])) {
  require 0 <= count <= 2

  if count == 0 { visit([]) }
  for at, assignment in assignments {
    if count == 1 { visit([assignment]) }
    if count != 2 { continue }
    for earlier in assignments[..at] {
      if earlier.case != assignment.case { visit([earlier, assignment]) }
    }
  }
}

fn after(chosen: [Int], assignments: [Assignment]) -> List<Int> {
  var next: List<Int> = chosen
  for assignment in assignments { next[assignment.case] = assignment.to }
  next
}
