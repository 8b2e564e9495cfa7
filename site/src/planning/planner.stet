// Plans a term. The searches only propose, and Term decides what may stand, so a mistake in this
// folder could make a plan worse but couldn't make it break a rule.
import ../rules/term { Plan, Term }
import ./seating { choose_pairs }
import ./supervision { choose_supervisors }

// Staffs as many cases as it can and evens out the hours, with few changes to the present teams.
pub fn rerun(term: Term, steps: Size = 8000) -> Term {
  claim identical(result.clinic, term.clinic)

  Term.following(term.clinic, propose(term, steps))
}

fn propose(term: Term, steps: Size) -> Plan {
  pairing = choose_pairs(term, steps)
  Plan { pairs: pairing.pairs, teams: choose_supervisors(term, pairing, steps / 4) }
}
