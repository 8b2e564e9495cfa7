// Who may be given a case. They have to qualify for it (eligibility.stet), and no unanswered near
// match may hold them back (holds.stet). Whatever chooses a pair or a supervisor for a case asks
// here, since either half alone lets the wrong people through.
import ./clinic { Case, CaseId, Clinic, Pair, StudentId, SupervisorId }
import ./eligibility { pair_qualifies, supervisor_qualifies }
import ./holds { Hold }
import ./term { Term }

pub type Candidates { clinic: read Clinic, case: read Case, hold: Hold }

// Here everyone counts as new to the case.
pub fn Candidates.new(clinic: Clinic, case: Case) -> Candidates {
  Candidates { clinic, case, hold: Hold(clinic, case) }
}

// Here those who have the case already aren't held back from it.
pub fn Candidates.on(term: Term, id: CaseId) -> Candidates {
  Candidates { clinic: term.clinic, case: term.clinic.cases[id], hold: Hold.on(term, id) }
}

// This leaves aside whether the two are partners, and whatever else they've been given.
pub fn Candidates.has_pair(self, pair: Pair) -> Bool {
  @hold.allows_pair(pair) and pair_qualifies(@clinic, pair, @case)
}

// Returns the first of the term's pairs that may be given the case, and has room for its hearings.
pub fn Candidates.first_pair_in(self, term: Term) -> Pair? {
  term.pairs.first_where(pair => term.can_take(pair, @case) and @hold.allows_pair(pair))
}

pub fn Candidates.has_supervisor(self, id: SupervisorId) -> Bool {
  @hold.allows_supervisor(id) and supervisor_qualifies(@clinic, id, @case)
}

pub fn Candidates.first_supervisor(self) -> SupervisorId? {
  @clinic.supervisors.keys().first_where(id => @has_supervisor(id))
}

// Returns the students who would qualify in one of these pairs, but whose near match is unanswered.
pub fn Candidates.held_back_students(self, pairs: [Pair]) -> List<StudentId> {
  @hold.awaited.filter_map(person => {
    :student(id) = person else return none
    if pairs.any(pair => pair.has(id) and pair_qualifies(@clinic, pair, @case)) { id } else { none }
  })
}

// Returns the supervisors who qualify, but whose near match holds them back.
pub fn Candidates.held_back_supervisors(self) -> List<SupervisorId> {
  @clinic.supervisors.keys()
    .filter(id => not @hold.allows_supervisor(id) and supervisor_qualifies(@clinic, id, @case))
}
