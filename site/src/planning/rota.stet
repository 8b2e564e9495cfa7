// The cases that need a supervisor, boiled down for the searches that choose them. Here a case, a
// pair, a supervisor or a day is known by its position.
import random { Rng }
import ./court_days { CourtDay, Outcome }
import ./search

// What each fault weighs against uneven hours, in units of `price_of_fault`. An introduction, where
// a new case goes to a stranger, weighs one at most.
const screen_weight = 16
const handover_weight = 2

// A case that needs a supervisor. `away` are the supervisors who are away on one of its `days`, and
// `rivals` the other cases heard on one. `familiar` are those whom its pair reports to already.
// A pair is in `conflicted_pairs` once for each of its students who's conflicted.
pub data RotaCase {
  hours: Int,
  pair: Int,
  able: List<Int>,
  held_by: Int?,
  days: List<Int>,
  away: List<Int>,
  rivals: List<Int>,
  familiar: List<Int>,
  conflicted_pairs: List<Int>,
  conflicted_supervisors: List<Int>,
}

pub data Rota {
  cases: List<RotaCase>,
  days: List<CourtDay>,
  pair_count: Size,
  supervisor_count: Size,
}

// A supervisor for each case, and what that comes to on each day. A case is in `screened` once for
// each ethical screen that it needs.
pub data Draft { chosen: List<Int>, outcomes: List<Outcome>, screened: List<Int> }

pub fn Draft.stand_ins(self) -> List<(Int, Int)> { stand_ins_of(@outcomes) }

fn stand_ins_of(outcomes: [Outcome]) -> List<(Int, Int)> {
  var found = List<(Int, Int)>()
  for outcome in outcomes {
    for stand_in in outcome.stand_ins { found.push(stand_in) }
  }

  found
}

// Each field matters more than all those after it. A stranger is a supervisor whom the case's pair
// doesn't report to yet.
pub data Cost {
  unsupervised: Int,
  stand_ins: Int,
  unevenness_and_faults: Int,
  handed_to_strangers: Int,
}

pub Cost is Ordered

pub fn Rota.draft(self, take chosen: List<Int>) -> Draft {
  outcomes = @days.map(day => day.outcome(chosen, @supervisor_count))
  Draft { screened: @screened(chosen, outcomes), chosen, outcomes }
}

// Makes the same draft as `draft(chosen)`, but only works out the days that change.
pub fn Rota.redraft(self, edit draft: Draft, take chosen: List<Int>) {
  for day in @days_changed(draft.chosen, chosen) {
    draft.outcomes[day] = @days[day].outcome(chosen, @supervisor_count)
  }

  draft.screened = @screened(chosen, draft.outcomes)
  draft.chosen = chosen
}

// Returns the most hearings that `chosen` could add to those that their own supervisors attend in
// the draft. It's negative if some are sure to be lost.
pub fn Rota.most_gained(self, draft: Draft, chosen: [Int]) -> Int {
  @days_changed(draft.chosen, chosen).sum(at => {
    outcome = draft.outcomes[at]
    with_own = @days[at].cases.size - outcome.unsupervised - outcome.stand_ins.size
    @days[at].most_with_own(chosen) - with_own
  })
}

fn Rota.days_changed(self, before: [Int], after: [Int]) -> List<Int> {
  var changed = List<Int>()
  for position, case in @cases {
    if after[position] == before[position] { continue }
    for day in case.days {
      if not changed.has(day) { changed.push(day) }
    }
  }

  changed
}

// Whether a supervisor could have the case, and is free on all of its days.
pub fn RotaCase.is_open_to(self, supervisor: Int, chosen: [Int]) -> Bool {
  @able.has(supervisor)
    and not @away.has(supervisor)
    and @rivals.all(rival => chosen[rival] != supervisor)
}

// Hands on the other cases that a case's supervisor has on its days, where someone is free for
// them. Otherwise most changes would need a stand-in, and be thrown away.
pub fn Rota.make_way(self, edit chosen: List<Int>, picked: Int, edit rng: Rng) {
  for rival in @cases[picked].rivals {
    if chosen[rival] != chosen[picked] { continue }
    free = @cases[rival].able.filter(it => @cases[rival].is_open_to(it, chosen))
    if rng.choice(free) is some(other) { chosen[rival] = other }
  }
}

pub fn Rota.hours(self, chosen: [Int]) -> List<Int> {
  var hours = List.filled(@supervisor_count, 0)
  for position, case in @cases { hours[chosen[position]] += case.hours }
  hours
}

// Weighs uneven hours against three faults. The worst is a team that shares other work with
// someone who's conflicted on its case, then a handover, and then a new case that introduces its
// pair to a stranger.
pub fn Rota.cost(self, draft: Draft) -> Cost {
  var handovers = 0, handed_to_strangers = 0, new_cases = 0, introductions = 0
  var is_introduced = List.filled(@pair_count * @supervisor_count, false)
  for position, case in @cases {
    supervisor = draft.chosen[position]
    if case.held_by == supervisor { continue }
    is_stranger = not case.familiar.has(supervisor)
    if case.held_by is none {
      new_cases += 1
      cell = case.pair * @supervisor_count + supervisor
      introductions += Int(is_stranger and not is_introduced[cell])
      is_introduced[cell] = true
    } else {
      handovers += 1
      handed_to_strangers += Int(is_stranger)
    }
  }

  hours = @hours(draft.chosen)
  fault = price_of_fault(hours.sum() / @cases.size)

  // Saving introductions is no reason for a handover, so together they have to cost less than one.
  introduction = if new_cases == @cases.size {
    fault
  } else {
    handover_weight * fault / (new_cases + 1)
  }

  Cost {
    unsupervised: draft.outcomes.sum(outcome => outcome.unsupervised),
    stand_ins: draft.outcomes.sum(outcome => outcome.stand_ins.size),
    unevenness_and_faults: search.unevenness(hours)
      + (screen_weight * draft.screened.size + handover_weight * handovers) * fault
      + introductions * introduction,
    handed_to_strangers,
  }
}

// Evening out two supervisors who are a typical case apart saves half its square at most. At this
// price a handover costs more, so none is made just for hours that are so close.
fn price_of_fault(typical_hours: Int) -> Int { 1 + typical_hours * typical_hours / 4 }

// Finds the conflicts that need an ethical screen. A stand-in is one of a case's team here.
fn Rota.screened(self, chosen: [Int], outcomes: [Outcome]) -> List<Int> {
  stand_ins = stand_ins_of(outcomes)

  // Each has a column for each supervisor, and says whether the two share a case.
  width = @supervisor_count
  var pair_meets = List.filled(@pair_count * width, false)
  var supervisor_meets = List.filled(width * width, false)
  for position, case in @cases { pair_meets[case.pair * width + chosen[position]] = true }
  for (position, who) in stand_ins {
    pair_meets[@cases[position].pair * width + who] = true
    supervisor_meets[who * width + chosen[position]] = true
    supervisor_meets[chosen[position] * width + who] = true
    for (heard, other) in stand_ins {
      if heard == position { supervisor_meets[who * width + other] = true }
    }
  }

  var found = List<Int>()
  for position, case in @cases {
    for pair in case.conflicted_pairs {
      if any_supervisor(position, chosen, stand_ins, it => pair_meets[pair * width + it]) {
        found.push(position)
      }
    }

    for other in case.conflicted_supervisors {
      if pair_meets[case.pair * width + other]
          or any_supervisor(
            position,
            chosen,
            stand_ins,
            it => supervisor_meets[other * width + it],
          ) {
        found.push(position)
      }
    }
  }

  found
}

// Whether a case's own supervisor passes the test, or anyone who stands in on it.
fn any_supervisor(
  case: Int,
  chosen: [Int],
  stand_ins: [(Int, Int)],
  test: fn(Int) -> Bool,
) -> Bool {
  test(chosen[case]) or stand_ins.any(((heard, who)) => heard == case and test(who))
}
