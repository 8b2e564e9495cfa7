// An unanswered near match holds people back from a case that they don't have yet. That's a rule
// about giving a case out, so unlike the rules in term.stet, it never takes a team off one.
// candidates.stet joins it to the other rules of who may be given a case.
import ./clinic { Case, CaseId, Clinic, Pair, SupervisorId }
import ./lookalikes { awaits_answer }
import ./people { PersonId }
import ./promises
import ./term { Team, Term }

// Whose near match with one case is unanswered, and the team that has the case already.
pub data Hold { awaited: List<PersonId>, holders: Team? }

pub fn Hold.new(clinic: Clinic, case: Case, holders: Team? = none) -> Hold {
  claim result.holders == holders
  claim every person: PersonId {
    result.awaited.has(person) == promises.is_unanswered(clinic, person, case)
  }

  awaited = people.everyone(clinic)
    .filter(person => awaits_answer(clinic, person.employers, case))
    .map(person => person.id)
  Hold { awaited, holders }
}

pub fn Hold.on(term: Term, id: CaseId) -> Hold {
  claim every team: Team {
    result.allows(team) == promises.newcomers_are_clear(term, id, team)
  }

  Hold(term.clinic, term.clinic.cases[id], holders: term.teams.get(id))
}

// A student who is awaited can't take a new partner onto the case either.
pub fn Hold.allows_pair(self, pair: Pair) -> Bool {
  @holders?.pair == pair
    or not (@awaited.has(:student(pair.first)) or @awaited.has(:student(pair.second)))
}

pub fn Hold.allows_supervisor(self, id: SupervisorId) -> Bool {
  @holders?.supervisor == id or not @awaited.has(:supervisor(id))
}

pub fn Hold.allows(self, team: Team) -> Bool {
  @allows_pair(team.pair) and @allows_supervisor(team.supervisor)
}

// Whether someone on a case's team has an unanswered near match with it.
pub fn is_team_in_doubt(clinic: Clinic, id: CaseId, team: Team) -> Bool {
  claim result == not promises.awaits_no_answer(clinic, id, team)

  case = clinic.cases[id]
  awaits_answer(clinic, clinic.students[team.pair.first].employers, case)
    or awaits_answer(clinic, clinic.students[team.pair.second].employers, case)
    or awaits_answer(clinic, clinic.supervisors[team.supervisor].employers, case)
}
