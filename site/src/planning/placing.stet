// The director's own choice of a pair for one case.
import time { Date }
import ../rules/candidates { Candidates }
import ../rules/clinic { Case, CaseId, Pair, SupervisorId }
import ../rules/cover { Cover }
import ../rules/promises
import ../rules/term { Team, Term }
import ../rules/workload

// Gives a case to a pair and pins it to them, or returns none if the rules don't allow that. The
// case keeps its supervisor, and one that was open gets the least busy who qualifies. `cover` is
// the term's, and says who is busy on its hearing days.
pub fn give(term: Term, cover: Cover, id: CaseId, pair: Pair) -> Term? {
  claim if result is some(next) {
    next.teams.get(id)?.pair == pair
      and next.clinic.cases[id].pins.students == [pair.first, pair.second]
  }

  // The harm: giving out one case moves or reopens another.
  claim if result is some(next) {
    every other: CaseId {
      other == id or next.teams.get(other) == term.teams.get(other)
    }
  }

  // The harm: someone reads a file, and only then turns out to be conflicted on it.
  claim if result is some(next) { promises.newcomers_are_clear(term, id, next.teams[id]) }

  claim if result is some(next) { promises.keeps_the_choices(term.choices, next) }

  case = try term.clinic.cases.get(id)
  if not term.can_take(pair, case) { return none }

  candidates = Candidates.on(term, id)
  if not candidates.has_pair(pair) { return none }

  able = term.clinic.supervisors.keys().filter(it => candidates.has_supervisor(it))
  least_busy = try able.min_by(it => busyness(term, cover, case, it))
  team = Team { pair, supervisor: term.teams.get(id)?.supervisor else least_busy }

  var records = copy term.clinic
  records.cases[id].pins.students = pair.members()
  var next = term.with_records(records)
  prove identical(next.clinic, records)
  prove every it in term.pairs { next.pairs.has(it) }
  prove every other, it in term.teams { other == id or promises.is_sound_team(records, other, it) }
  prove every it: Pair {
    every day: Date { promises.covers_the_day(records, term.teams, it, day) }
  }

  prove every other, it in term.teams {
    other == id or promises.can_stay(next, term.teams, other, it)
  }

  if next.staff(id, team) { next.with_choices(term.choices) } else { none }
}

// Returns how many of a case's hearing days the supervisor is tied up on, how many they stand in on
// where someone else might, and their hours. Each matters more than those after it.
fn busyness(term: Term, cover: Cover, case: Case, who: SupervisorId) -> (Int, Int, Int) {
  var tied_up = 0, standing_in = 0
  for day in case.hearings {
    if cover.attended_by(who, day) is some(other) {
      is_tied = term.teams[other].supervisor == who or term.chosen_for(other, day) == who
      if is_tied { tied_up += 1 } else { standing_in += 1 }
    } else if term.clinic.supervisors[who].days_away.has(day) {
      tied_up += 1
    }
  }

  (tied_up, standing_in, workload.of_supervisor(term, who).hours)
}
