// Decides which cases to hand over to another supervisor. Each handover is a client to tell and a
// file to learn, so this starts from the present supervisors and changes few cases at a time.
import random { Rng }
import ./rota { Draft, Rota }
import ./search { positions_where }
import ./trimming

// In `present`, each case that has a supervisor is still with them.
pub fn choose(rota: Rota, present: Draft, steps: Size) -> Draft {
  found =
    search.improve(present, steps, it => rota.cost(it), (it, rng) => nudge(rota, edit it, edit rng))
  trimming.trim(rota, found)
}

// Gives one case to another supervisor, often its former one, who may give up a case in return.
fn nudge(rota: Rota, edit draft: Draft, edit rng: Rng) {
  suspect = if rng.chance(0.7) { rng.choice(suspects(rota, draft, edit rng)) } else { none }
  picked = suspect else rng.below(rota.duties.size)
  giver = draft.chosen[picked]
  taker = if rota.duties[picked].held_by is some(holder) and holder != giver and rng.chance(0.5) {
    holder
  } else {
    search.pick(rota.duties[picked].able, edit rng)
  }

  var chosen = copy draft.chosen
  chosen[picked] = taker
  if rng.chance(0.7) { rota.make_way(edit chosen, picked, edit rng) }
  if rng.chance(0.5) {
    // A case that's new to the taker can be passed on without one more handover.
    must_be_new = rng.chance(0.5)
    returns = positions_where(chosen, it => it == taker).filter(
      it => it != picked
        and not (must_be_new and rota.duties[it].held_by == taker)
        and rota.duties[it].is_open_to(giver, chosen)
    )
    if rng.choice(returns) is some(returned) { chosen[returned] = giver }
  }

  // Working out who would stand in is slow, and a change that adds a stand-in is thrown away unless
  // it's a jolt. So just enough of those are made to jolt the search out of a dead end.
  if rng.chance(0.15) or rota.most_gained(draft, chosen) >= 0 { rota.redraft(edit draft, chosen) }
}

// Returns the cases behind the stand-ins, or those behind one screen, or those that are new to
// their supervisors. Few other changes can help.
fn suspects(rota: Rota, draft: Draft, edit rng: Rng) -> List<Int> {
  chosen = draft.chosen
  if rng.chance(0.5) and rng.choice(draft.stand_ins()) is some((position, _)) {
    return rota.duties[position].rivals.filter(it => chosen[it] == chosen[position]) + [position]
  }

  var found = List<Int>()
  if rng.chance(0.5) and rng.choice(draft.screened) is some(position) {
    screened = rota.duties[position]
    for at, duty in rota.duties {
      if at == position
          or (screened.conflicted_pairs.has(duty.pair) and chosen[at] == chosen[position])
          or (screened.conflicted_supervisors.has(chosen[at]) and duty.pair == screened.pair) {
        found.push(at)
      }
    }
  } else {
    for at, duty in rota.duties {
      if duty.held_by != chosen[at] { found.push(at) }
    }
  }

  found
}
