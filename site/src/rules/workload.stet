// How much work each pair and each supervisor has.
import ./clinic { CaseId, Pair, SupervisorId }
import ./term { Term }

pub data Load { cases: List<CaseId>, hours: Int }

pub fn of_pair(term: Term, pair: Pair) -> Load {
  claim every id: CaseId { result.cases.has(id) == (term.teams.get(id)?.pair == pair) }
  claim result.cases.all_distinct(id => id)

  prove every id, _ in term.teams { term.clinic.cases.has(id) }
  load_of(term, term.clinic.cases.keys().filter(id => term.teams.get(id)?.pair == pair))
}

pub fn of_supervisor(term: Term, supervisor: SupervisorId) -> Load {
  claim every id: CaseId {
    result.cases.has(id) == (term.teams.get(id)?.supervisor == supervisor)
  }

  prove every id, _ in term.teams { term.clinic.cases.has(id) }
  load_of(term, term.clinic.cases.keys().filter(id => term.teams.get(id)?.supervisor == supervisor))
}

fn load_of(term: Term, cases: [CaseId]) -> Load {
  Load { cases, hours: cases.sum(id => term.clinic.cases[id].hours) }
}
