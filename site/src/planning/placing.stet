// The director's own choice of a pair for one case.
import ../rules/clinic { CaseId, Pair }
import ../rules/eligibility { supervisor_qualifies }
import ../rules/term { Team, Term }
import ../rules/workload

// Gives a case to a pair and pins it to them, or returns none if the rules don't allow that. The
// case keeps its supervisor, and one that was open gets the least busy who qualifies.
pub fn give(term: Term, id: CaseId, pair: Pair) -> Term? {
  case = try term.clinic.cases.get(id)
  if not term.can_take(pair, case) { return none }

  able = term.clinic.supervisors.keys().filter(it => supervisor_qualifies(term.clinic, it, case))
  least_busy = try able.min_by(it => workload.of_supervisor(term, it).hours)
  team = Team { pair, supervisor: term.teams.get(id)?.supervisor else least_busy }

  var records = copy term.clinic
  records.cases[id].pins.students = pair.members()
  var next = term.with_records(records)
  if next.staff(id, team) { next } else { none }
}
