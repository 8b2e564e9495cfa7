// Chooses a supervisor for each case that has a pair.
import random { Rng }
import ../rules/clinic { CaseId, Clinic, Pair }
import ../rules/eligibility { is_conflicted, supervisor_qualifies }
import ../rules/holds { Hold }
import ../rules/term { Team, Term }
import ./search
import ./seating { Pairing }

// A case that needs a supervisor. Here a pair or a supervisor is known by its position.
type Duty {
  hours: Int,
  pair: Int,
  able: List<Int>,
  held_by: Int?,
  conflicted_pairs: List<Int>,
  conflicted_supervisors: List<Int>,
}

type Rota { duties: List<Duty>, pair_count: Size, supervisor_count: Size }

pub fn choose_supervisors(
  term: Term,
  pairing: Pairing,
  steps: Size,
  minds_changes: Bool,
) -> Map<CaseId, Team> {
  var teams = Map<CaseId, Team>()
  if pairing.holders.is_empty() { return teams }

  rota = Rota {
    duties: pairing.holders.map((id, _) => duty_for(term, pairing, id, minds_changes)),
    pair_count: pairing.pairs.size,
    supervisor_count: term.clinic.supervisors.size,
  }

  start = rota.duties.map(duty => duty.held_by else duty.able[0])
  chosen =
    search.improve(start, steps, it => rota.cost(it), (it, rng) => rota.alter(edit it, edit rng))
  for position, id in pairing.holders.keys() {
    teams[id] = Team {
      pair: pairing.holders[id],
      supervisor: term.clinic.supervisors.key_at(chosen[position]),
    }
  }

  teams
}

fn duty_for(term: Term, pairing: Pairing, id: CaseId, minds_changes: Bool) -> Duty {
  clinic = term.clinic
  case = clinic.cases[id]
  hold = Hold.on(term, id)
  Duty {
    hours: case.hours,
    pair: pairing.pairs.find(pairing.holders[id]) else panic("a case is held by one of the pairs"),
    able: positions_where(
      clinic.supervisors.keys(),
      it => supervisor_qualifies(clinic, it, case) and hold.allows_supervisor(it),
    ),
    held_by: if minds_changes and term.teams.get(id) is some(team) {
      clinic.supervisors.position(team.supervisor)
    } else {
      none
    },
    conflicted_pairs: positions_where(
      pairing.pairs,
      pair => pair.members().any(it => is_conflicted(clinic.students[it].employers, case)),
    ),
    conflicted_supervisors: positions_where(
      clinic.supervisors.values(),
      it => is_conflicted(it.employers, case),
    ),
  }
}

fn positions_where<T>(items: [T], is_wanted: fn(T) -> Bool) -> List<Int> {
  List.filled_by(items.size, position => position).filter(position => is_wanted(items[position]))
}

// Hands a supervisor one case, or all that they can take of its pair's cases.
fn Rota.alter(self, edit chosen: List<Int>, edit rng: Rng) {
  picked = rng.below(@duties.size)
  supervisor = search.pick(@duties[picked].able, edit rng)
  chosen[picked] = supervisor
  if rng.chance(0.5) { return }

  for position, duty in @duties {
    if duty.pair == @duties[picked].pair and duty.able.has(supervisor) {
      chosen[position] = supervisor
    }
  }
}

// Weighs uneven hours against three faults. The worst is a team that shares other work with
// someone who's conflicted on its case, then a change of supervisor, and then a pair that has to
// report to one more supervisor.
fn Rota.cost(self, chosen: [Int]) -> Int {
  var hours = List.filled(@supervisor_count, 0)
  var reports_to = List.filled(@pair_count, List<Int>())
  for position, duty in @duties {
    supervisor = chosen[position]
    hours[supervisor] += duty.hours
    if not reports_to[duty.pair].has(supervisor) { reports_to[duty.pair].push(supervisor) }
  }

  var faults = reports_to.sum(supervisors => supervisors.size)
  for position, duty in @duties {
    supervisor = chosen[position]
    faults += 16 * duty.conflicted_pairs.count(pair => reports_to[pair].has(supervisor))
    faults += 16 * duty.conflicted_supervisors.count(other => reports_to[duty.pair].has(other))
    if duty.held_by is some(holder) and holder != supervisor { faults += 2 }
  }

  typical_hours = hours.sum() / @duties.size
  search.unevenness(hours) + faults * (1 + typical_hours * typical_hours / 4)
}
