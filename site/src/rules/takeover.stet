// A colleague takes over a supervisor's cases, as when she goes on leave. This is the rule behind
// the Hand over cases button (views/hand_over.stet), and the planner's handovers don't use it.
import ./clinic { Case, CaseId, Clinic, Pins, SupervisorId }
import ./eligibility { is_conflicted }
import ./lookalikes { awaits_answer }
import ./promises
import ./term { Team, Term }
import ./workload

// Her staffed cases: those that the colleague may take, and the two kinds that stay with her.
pub data Takeover { taken: List<CaseId>, conflicted: List<CaseId>, unanswered: List<CaseId> }

pub fn Takeover.new(term: Term, from: SupervisorId, to: SupervisorId) -> Takeover {
  require term.clinic.supervisors.has(to)
  claim every id: CaseId { result.taken.has(id) == changes_hands(term, id, from, to) }
  claim every id: CaseId {
    result.conflicted.has(id)
      == (term.teams.get(id)?.supervisor == from
        and promises.is_conflicted_on(term.clinic, :supervisor(to), id))
  }

  claim every id: CaseId {
    result.unanswered.has(id)
      == (term.teams.get(id)?.supervisor == from
        and promises.is_unanswered(term.clinic, :supervisor(to), term.clinic.cases[id]))
  }

  ties = term.clinic.supervisors[to].employers
  hers = workload.of_supervisor(term, from).cases
  prove every id in hers {
    is_conflicted(ties, term.clinic.cases[id])
      == promises.is_conflicted_on(term.clinic, :supervisor(to), id)
  }

  conflicted = hers.filter(id => is_conflicted(ties, term.clinic.cases[id]))
  unanswered = hers.filter(id => awaits_answer(term.clinic, ties, term.clinic.cases[id]))
  taken = hers.filter(id => not conflicted.has(id) and not unanswered.has(id))
  Takeover { taken, conflicted, unanswered }
}

// Gives the colleague each of her staffed cases that he may take, and pins it to him.
pub fn hand_over(term: Term, from: SupervisorId, to: SupervisorId) -> Term {
  require term.clinic.supervisors.has(to)
  claim every id, case in term.clinic.cases {
    if changes_hands(term, id, from, to) {
      pins = Pins { students: case.pins.students, supervisor: to }
      result.teams.get(id) == Team { pair: term.teams[id].pair, supervisor: to }
        and identical(result.clinic.cases[id], Case { ..case, pins })
    } else {
      result.teams.get(id) == term.teams.get(id) and identical(result.clinic.cases[id], case)
    }
  }

  claim every id: CaseId { result.clinic.cases.has(id) == term.clinic.cases.has(id) }
  claim identical(result.clinic, Clinic { ..term.clinic, cases: result.clinic.cases })
  claim promises.keeps_the_choices(term.choices, result)

  // The harm: a supervisor's leave parts two students, or costs a client their pair.
  claim result.pairs == term.pairs
  claim every id: CaseId { result.teams.get(id)?.pair == term.teams.get(id)?.pair }

  // The harm: someone reads a file, and only then turns out to be conflicted on it.
  claim every id, team in result.teams { promises.newcomers_are_clear(term, id, team) }

  term.with_supervisor(Takeover(term, from, to).taken, to)
}

spec fn changes_hands(term: Term, id: CaseId, from: SupervisorId, to: SupervisorId) -> Bool {
  term.teams.get(id)?.supervisor == from
    and not promises.is_conflicted_on(term.clinic, :supervisor(to), id)
    and not promises.is_unanswered(term.clinic, :supervisor(to), term.clinic.cases[id])
}
