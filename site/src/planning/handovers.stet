// Decides which cases to hand over to another supervisor. Each handover is a client to tell and a
// file to learn, so this starts from the present supervisors and changes few cases at a time.
import random { Rng }
import ./rota { Draft, Rota }
import ./search { positions_where }
import ./trimming

// In `present`, each case that has a supervisor is still with them.
pub fn choose(rota: Rota, present: Draft, steps: Size) -> Draft {
  found = improve(rota, present, steps)
  untangled = rota.draft(untangle(rota, found.chosen, 4 * steps))
  (before, after) = (rota.cost(found), rota.cost(untangled))
  covers_better = (after.unsupervised, after.stand_ins) < (before.unsupervised, before.stand_ins)
  trimming.trim(rota, if covers_better { improve(rota, untangled, steps) } else { found })
}

fn improve(rota: Rota, start: Draft, steps: Size) -> Draft {
  search.improve(start, steps, it => rota.cost(it), (it, rng) => nudge(rota, edit it, edit rng))
}

// Has as many hearings as it can attended by their own supervisors. On a tight calendar that takes
// a long chain of changes, which a search that counts handovers would give up on.
fn untangle(rota: Rota, take chosen: List<Int>, steps: Size) -> List<Int> {
  var rng = random.new(1)
  var shortfalls = rota.days.map(day => day.most_covered - day.most_with_own(chosen))
  var best = copy chosen, least = shortfalls.sum()
  for _ in 0..steps {
    short_day = rng.choice(positions_where(shortfalls, it => it > 0)) else break
    picked = search.pick(rota.days[short_day].duties, edit rng)
    giver = replace(edit chosen[picked], search.pick(rota.duties[picked].able, edit rng))
    var next = copy shortfalls
    for at in rota.duties[picked].days {
      next[at] = rota.days[at].most_covered - rota.days[at].most_with_own(chosen)
    }

    // A rare step backward gets it out of a dead end.
    if next.sum() <= shortfalls.sum() + Int(rng.chance(0.03)) {
      shortfalls = next
    } else {
      chosen[picked] = giver
    }

    if shortfalls.sum() < least { (best, least) = (chosen, shortfalls.sum()) }
  }

  best
}

// Gives one case to another supervisor, often its former one, who may give up a case in return.
fn nudge(rota: Rota, edit draft: Draft, edit rng: Rng) {
  suspect = if rng.chance(0.7) { rng.choice(suspects(rota, draft, edit rng)) } else { none }
  picked = suspect else rng.below(rota.duties.size)
  giver = draft.chosen[picked]
  taker = if rota.duties[picked].held_by is some(holder) and holder != giver and rng.chance(0.5) {
    holder
  } else {
    search.pick(rota.duties[picked].able, edit rng)
  }

  var chosen = copy draft.chosen
  chosen[picked] = taker
  if rng.chance(0.7) { rota.make_way(edit chosen, picked, edit rng) }
  if rng.chance(0.5) {
    // A case that's new to the taker can be passed on without one more handover.
    must_be_new = rng.chance(0.5)
    returns = positions_where(chosen, it => it == taker).filter(
      it => it != picked
        and not (must_be_new and rota.duties[it].held_by == taker)
        and rota.duties[it].is_open_to(giver, chosen)
    )
    if rng.choice(returns) is some(returned) { chosen[returned] = giver }
  }

  // Working out who would stand in is slow, and a change that adds a stand-in is thrown away unless
  // it's a jolt. So just enough of those are made to jolt the search out of a dead end.
  if rng.chance(0.15) or rota.most_gained(draft, chosen) >= 0 { rota.redraft(edit draft, chosen) }
}

// Returns the cases behind the stand-ins, or those behind one screen, or those that are new to
// their supervisors. Few other changes can help.
fn suspects(rota: Rota, draft: Draft, edit rng: Rng) -> List<Int> {
  chosen = draft.chosen
  if rng.chance(0.5) and rng.choice(draft.stand_ins()) is some((position, _)) {
    return rota.duties[position].rivals.filter(it => chosen[it] == chosen[position]) + [position]
  }

  var found = List<Int>()
  if rng.chance(0.5) and rng.choice(draft.screened) is some(position) {
    screened = rota.duties[position]
    for at, duty in rota.duties {
      if at == position
          or (screened.conflicted_pairs.has(duty.pair) and chosen[at] == chosen[position])
          or (screened.conflicted_supervisors.has(chosen[at]) and duty.pair == screened.pair) {
        found.push(at)
      }
    }
  } else {
    for at, duty in rota.duties {
      if duty.held_by != chosen[at] { found.push(at) }
    }
  }

  found
}
