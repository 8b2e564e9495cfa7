// The cases that need a supervisor, boiled down for the searches that choose them. Here a case, a
// pair, a supervisor or a day is known by its position.
import random { Rng }
import ./court_days { CourtDay, Outcome }
import ./search

// A case that needs a supervisor. `away` are the supervisors who are away on one of its `days`, and
// `rivals` the other duties heard on one.
pub data Duty {
  hours: Int,
  pair: Int,
  able: List<Int>,
  held_by: Int?,
  days: List<Int>,
  away: List<Int>,
  rivals: List<Int>,
  conflicted_pairs: List<Int>,
  conflicted_supervisors: List<Int>,
}

pub data Rota { duties: List<Duty>, days: List<CourtDay>, pair_count: Size, supervisor_count: Size }

// A supervisor for each duty, and what that comes to on each day. A duty is in `screened` once for
// each ethical screen that it needs.
pub data Draft { chosen: List<Int>, outcomes: List<Outcome>, screened: List<Int> }

// Each field matters more than all those after it.
pub data Cost { unsupervised: Int, stand_ins: Int, unevenness_and_faults: Int }

pub Cost is Ordered

pub fn Rota.draft(self, take chosen: List<Int>) -> Draft {
  outcomes = @days.map(day => day.outcome(chosen, @supervisor_count))
  Draft { screened: @screened(chosen, outcomes), chosen, outcomes }
}

// Makes the same draft as `draft(chosen)`, but only works out the days that change.
pub fn Rota.redraft(self, edit draft: Draft, take chosen: List<Int>) {
  for day in @days_changed(draft.chosen, chosen) {
    draft.outcomes[day] = @days[day].outcome(chosen, @supervisor_count)
  }

  draft.screened = @screened(chosen, draft.outcomes)
  draft.chosen = chosen
}

fn Rota.days_changed(self, before: [Int], after: [Int]) -> List<Int> {
  var changed = List<Int>()
  for position, duty in @duties {
    if after[position] == before[position] { continue }
    for day in duty.days {
      if not changed.has(day) { changed.push(day) }
    }
  }

  changed
}

// Whether a supervisor could have the case, and is free on all of its days.
pub fn Duty.is_open_to(self, supervisor: Int, chosen: [Int]) -> Bool {
  @able.has(supervisor)
    and not @away.has(supervisor)
    and @rivals.all(rival => chosen[rival] != supervisor)
}

// Hands on the other cases that a case's supervisor has on its days, where someone is free for
// them. Otherwise most changes would need a stand-in, and be thrown away.
pub fn Rota.make_way(self, edit chosen: List<Int>, picked: Int, edit rng: Rng) {
  for rival in @duties[picked].rivals {
    if chosen[rival] != chosen[picked] { continue }
    free = @duties[rival].able.filter(it => @duties[rival].is_open_to(it, chosen))
    if rng.choice(free) is some(other) { chosen[rival] = other }
  }
}

// Weighs uneven hours against three faults. The worst is a team that shares other work with
// someone who's conflicted on its case, then a change of supervisor, and then a pair that has to
// report to one more supervisor.
pub fn Rota.cost(self, draft: Draft) -> Cost {
  var hours = List.filled(@supervisor_count, 0)
  var reports_to = List.filled(@pair_count, List<Int>())
  var faults = 16 * draft.screened.size
  for position, duty in @duties {
    supervisor = draft.chosen[position]
    hours[supervisor] += duty.hours
    if not reports_to[duty.pair].has(supervisor) { reports_to[duty.pair].push(supervisor) }
    if duty.held_by is some(holder) and holder != supervisor { faults += 2 }
  }

  faults += reports_to.sum(supervisors => supervisors.size)
  typical_hours = hours.sum() / @duties.size
  Cost {
    unsupervised: draft.outcomes.sum(outcome => outcome.unsupervised),
    stand_ins: draft.outcomes.sum(outcome => outcome.stand_ins.size),
    unevenness_and_faults: search.unevenness(hours)
      + faults * (1 + typical_hours * typical_hours / 4),
  }
}

// Finds the conflicts that need an ethical screen. A stand-in is one of a case's team here.
fn Rota.screened(self, chosen: [Int], outcomes: [Outcome]) -> List<Int> {
  var stand_ins = List<(Int, Int)>()
  for outcome in outcomes {
    for stand_in in outcome.stand_ins { stand_ins.push(stand_in) }
  }

  // Each has a column for each supervisor, and says whether the two share a case.
  width = @supervisor_count
  var pair_meets = List.filled(@pair_count * width, false)
  var supervisor_meets = List.filled(width * width, false)
  for position, duty in @duties { pair_meets[duty.pair * width + chosen[position]] = true }
  for (position, who) in stand_ins {
    pair_meets[@duties[position].pair * width + who] = true
    supervisor_meets[who * width + chosen[position]] = true
    supervisor_meets[chosen[position] * width + who] = true
    for (heard, other) in stand_ins {
      if heard == position { supervisor_meets[who * width + other] = true }
    }
  }

  var found = List<Int>()
  for position, duty in @duties {
    for pair in duty.conflicted_pairs {
      if any_supervisor(position, chosen, stand_ins, it => pair_meets[pair * width + it]) {
        found.push(position)
      }
    }

    for other in duty.conflicted_supervisors {
      if pair_meets[duty.pair * width + other]
          or any_supervisor(
            position,
            chosen,
            stand_ins,
            it => supervisor_meets[other * width + it],
          ) {
        found.push(position)
      }
    }
  }

  found
}

// Whether a case's own supervisor passes the test, or anyone who stands in on it.
fn any_supervisor(
  duty: Int,
  chosen: [Int],
  stand_ins: [(Int, Int)],
  test: fn(Int) -> Bool,
) -> Bool {
  test(chosen[duty]) or stand_ins.any(((heard, who)) => heard == duty and test(who))
}
