// The searches for supervisors that change few cases at a time, for a term that's under way. Each
// handover is a client to tell and a file to learn.
import random { Rng }
import ./rota { Draft, Rota, RotaCase }
import ./search { positions_where }

// How often `nudge` and its helpers do each thing. Changing one changes the plans that a run finds.
const chance_to_pick_a_suspect = 0.7
const chance_to_make_way = 0.7
const chance_to_trade = 0.5
const chance_to_trade_only_a_new_case = 0.5
const chance_to_keep_a_jolt = 0.15
const chance_to_favor_the_holder = 0.5
const chance_to_suspect_a_stand_in = 0.5
const chance_to_suspect_a_screen = 0.5

// How often `untangle` mends one day at the cost of two others, which can get it out of a dead end.
const chance_to_step_back = 0.3

// Hands over, trades and takes back single cases, wherever that's worth it.
pub fn refine(rota: Rota, start: Draft, steps: Size) -> Draft {
  search.improve(start, steps, it => rota.cost(it), (it, rng) => nudge(rota, edit it, edit rng))
}

// Gives one case to another supervisor, often its former one, who may give up a case in return.
fn nudge(rota: Rota, edit draft: Draft, edit rng: Rng) {
  suspect = if rng.chance(chance_to_pick_a_suspect) {
    rng.choice(suspects(rota, draft, edit rng))
  } else {
    none
  }

  picked = suspect else rng.below(rota.cases.size)
  giver = draft.chosen[picked]
  taker = next_taker(rota.cases[picked], giver, edit rng)

  var chosen = copy draft.chosen
  chosen[picked] = taker
  if rng.chance(chance_to_make_way) { rota.make_way(edit chosen, picked, edit rng) }
  if rng.chance(chance_to_trade) {
    // A case that's new to the taker can be passed on without one more handover.
    must_be_new = rng.chance(chance_to_trade_only_a_new_case)
    returns = positions_where(chosen, it => it == taker).filter(
      it => it != picked
        and not (must_be_new and rota.cases[it].held_by == taker)
        and rota.cases[it].is_open_to(giver, chosen)
    )
    if rng.choice(returns) is some(returned) { chosen[returned] = giver }
  }

  // Working out who would stand in is slow, and a change that adds a stand-in is thrown away unless
  // it's a jolt. So just enough of those are made to jolt the search out of a dead end.
  if rng.chance(chance_to_keep_a_jolt) or rota.most_gained(draft, chosen) >= 0 {
    rota.redraft(edit draft, chosen)
  }
}

fn next_taker(case: RotaCase, giver: Int, edit rng: Rng, favors_holder: Bool = true) -> Int {
  if favors_holder
      and case.held_by is some(holder)
      and holder != giver
      and rng.chance(chance_to_favor_the_holder) {
    return holder
  }

  search.pick(case.able, edit rng)
}

// Returns the cases behind the stand-ins, or those behind one screen, or those that are new to
// their supervisors. Few other changes can help.
fn suspects(rota: Rota, draft: Draft, edit rng: Rng) -> List<Int> {
  chosen = draft.chosen
  if rng.chance(chance_to_suspect_a_stand_in)
      and rng.choice(draft.stand_ins()) is some((position, _)) {
    return rota.cases[position].rivals.filter(it => chosen[it] == chosen[position]) + [position]
  }

  var found = List<Int>()
  if rng.chance(chance_to_suspect_a_screen) and rng.choice(draft.screened) is some(position) {
    screened = rota.cases[position]
    for at, case in rota.cases {
      if at == position
          or (screened.conflicted_pairs.has(case.pair) and chosen[at] == chosen[position])
          or (screened.conflicted_supervisors.has(chosen[at]) and case.pair == screened.pair) {
        found.push(at)
      }
    }
  } else {
    for at, case in rota.cases {
      if case.held_by != chosen[at] { found.push(at) }
    }
  }

  found
}

// Looks for fewer stand-ins, whatever the handovers. On a tight calendar that takes a long chain of
// them, which a search that counts them would give up on.
pub fn untangle(rota: Rota, start: Draft, steps: Size) -> Draft {
  var rng = random.new(1)
  var chosen = copy start.chosen, best = copy start.chosen
  var shortfalls = rota.days.map(day => day.most_covered - day.most_with_own(chosen))
  var least = shortfalls.sum()
  for step in 0..steps {
    short_day = rng.choice(positions_where(shortfalls, it => it > 0)) else break
    picked = search.pick(rota.days[short_day].cases, edit rng)
    giver = chosen[picked]

    // It looks near the present supervisors first.
    chosen[picked] =
      next_taker(rota.cases[picked], giver, edit rng, favors_holder: step < steps / 2)
    var next = copy shortfalls
    for at in rota.cases[picked].days {
      next[at] = rota.days[at].most_covered - rota.days[at].most_with_own(chosen)
    }

    slack = Int(next[short_day] < shortfalls[short_day] and rng.chance(chance_to_step_back))
    if next.sum() <= shortfalls.sum() + slack { shortfalls = next } else { chosen[picked] = giver }

    if shortfalls.sum() < least { (best, least) = (chosen, shortfalls.sum()) }
  }

  // A supervisor may be needed at another's hearing, so the shortfalls don't tell the whole story.
  found = rota.draft(best)
  if rota.cost(found) < rota.cost(start) { found } else { start }
}
