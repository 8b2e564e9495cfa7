// What differs between the teams of two terms, so that nobody is moved without the director's
// knowing.
import ./clinic { CaseId, Pair, SupervisorId }
import ./term { Choice, Team, Term }

pub type Change =
  | paired(Pair)
  | parted(Pair)
  | staffed(CaseId, Team)
  | opened(CaseId)
  | moved(CaseId, Pair)
  | handed_over(CaseId, SupervisorId)

// A case that has been removed isn't counted as a change.
pub fn between(before: Term, after: Term) -> List<Change> {
  // The harm: someone is moved, and the director isn't told.
  claim every pair: Pair {
    result.has(:parted(pair)) == (before.pairs.has(pair) and not after.pairs.has(pair))
  }

  claim every pair: Pair {
    result.has(:paired(pair)) == (after.pairs.has(pair) and not before.pairs.has(pair))
  }

  claim every id, _ in after.clinic.cases {
    tells_of(result, id, before.teams.get(id), after.teams.get(id))
  }

  parted = before.pairs.filter(pair => not after.pairs.has(pair)).map(pair => Change.parted(pair))
  paired = after.pairs.filter(pair => not before.pairs.has(pair)).map(pair => Change.paired(pair))
  parted + paired + after.clinic.cases.keys().flat_map(id => of_case(id, before, after))
}

spec fn tells_of(listed: [Change], id: CaseId, before: Team?, after: Team?) -> Bool {
  team = after else return before is none or listed.has(:opened(id))
  former = before else return listed.has(:staffed(id, team))
  (former.pair == team.pair or listed.has(:moved(id, team.pair)))
    and (former.supervisor == team.supervisor or listed.has(:handed_over(id, team.supervisor)))
}

fn of_case(id: CaseId, before: Term, after: Term) -> List<Change> {
  match (before.teams.get(id), after.teams.get(id)) {
    (none, none) => []
    (none, some(team)) => [:staffed(id, team)]
    (some(_), none) => [:opened(id)]
    (some(former), some(team)) => {
      var found = List<Change>()
      if team.pair != former.pair { found.push(:moved(id, team.pair)) }
      if team.supervisor != former.supervisor { found.push(:handed_over(id, team.supervisor)) }
      found
    }
  }
}

// Returns the choices that a change has ended, apart from those that went with a hearing or a case
// that was removed. If a case loses one day and gains another, a hearing's date has changed.
pub fn ended_choices(before: Term, after: Term) -> List<Choice> {
  claim every it in result { before.choices.has(it) and not after.choices.has(it) }

  // The harm: a hearing that's still to be heard loses her choice, and she isn't told.
  claim every it in before.choices {
    if after.clinic.cases.get(it.case) is some(case) and not after.choices.has(it) {
      result.has(it) or every day in case.hearings {
        day != it.day and before.clinic.cases[it.case].hearings.has(day)
      }
    }
  }

  before.choices.filter(choice => {
    days = after.clinic.cases.get(choice.case)?.hearings else return false
    has_new_day = days.any(day => not before.clinic.cases[choice.case].hearings.has(day))
    not after.choices.has(choice) and (days.has(choice.day) or has_new_day)
  })
}
