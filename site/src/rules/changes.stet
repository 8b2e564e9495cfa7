// What differs between the teams of two terms, so that nobody is moved without the director's
// knowing.
import ./clinic { CaseId, Pair, SupervisorId }
import ./term { Team, Term }

pub type Change =
  | paired(Pair)
  | parted(Pair)
  | staffed(CaseId, Team)
  | opened(CaseId)
  | moved(CaseId, Pair)
  | handed_over(CaseId, SupervisorId)

// A case that has been removed isn't counted as a change.
pub fn between(before: Term, after: Term) -> List<Change> {
  parted = before.pairs.filter(pair => not after.pairs.has(pair)).map(pair => Change.parted(pair))
  paired = after.pairs.filter(pair => not before.pairs.has(pair)).map(pair => Change.paired(pair))
  parted + paired + after.clinic.cases.keys().flat_map(id => of_case(id, before, after))
}

fn of_case(id: CaseId, before: Term, after: Term) -> List<Change> {
  match (before.teams.get(id), after.teams.get(id)) {
    (none, none) => []
    (none, some(team)) => [:staffed(id, team)]
    (some(_), none) => [:opened(id)]
    (some(former), some(team)) => {
      var found = List<Change>()
      if team.pair != former.pair { found.push(:moved(id, team.pair)) }
      if team.supervisor != former.supervisor { found.push(:handed_over(id, team.supervisor)) }
      found
    }
  }
}
