// Two checks on names: near matches in the records, and a party that the clinic may take on.
import unicode
import ../rules/lookalikes { Lookalike, are_alike }
import ../rules/names { Name }
import ../rules/people { Person }
import ../rules/trails
import ../state

pub live doubts = lookalikes.undecided(state.clinic)

pub view Doubts() {
  if @doubts.is_empty() { return }

  <section aria-label="Names that look alike">
    <h2>"Names that look alike"</h2>
    <p class="muted">
      "These don't count as conflicts unless you say that they're the same. Until you answer, the "
      "case isn't newly given to that person or their partner."
    </p>
    for i, doubt in @doubts key i { <Doubt doubt={doubt}/> }
  </section>
}

view Doubt(doubt: Lookalike) {
  case = state.clinic.cases.get(doubt.case) else return

  <div class="notice doubt">
    <p>
      "{doubt.person.name} has a tie to "<strong>{doubt.employer.text}</strong>
      ", and "<strong>{doubt.party.text}</strong>" is a party in {case.code_name}."
    </p>
    <button
      class="small"
      on.click={state.edit_records(it => lookalikes.confirm(edit it, doubt.party, doubt.employer))}
    >
      "They're the same"
    </button>
    <button
      class="small"
      on.click={state.edit_records(it => lookalikes.dismiss(edit it, doubt.party, doubt.employer))}
    >
      "They're different"
    </button>
  </div>
}

pub view IntakeCheck() {
  var typed = ""
  live findings = findings_for(Name(@typed))

  <div class="card stack intake screen-only">
    <label>
      "Check a party before you take a case"
      <input
        type="search"
        autocomplete="off"
        placeholder="A person or an organization"
        value={edit @typed}
      />
    </label>
    if not unicode.trim(@typed).is_empty() {
      <div role="status">
        if @findings.is_empty() { <p>"No employer or party has that name, or one like it."</p> }
        for i, finding in @findings key i { <p>{finding}</p> }
      </div>
    }
  </div>
}

fn findings_for(party: Name) -> List<Text> {
  var found = people.everyone(state.clinic).filter_map(person => finding_about(person, party))
  for _, case in state.clinic.cases {
    for other in case.parties {
      if party.is_among([other]) or are_alike(party, other) {
        found.push("{other.text} is already a party in {case.code_name}.")
      }
    }
  }

  found
}

fn finding_about(person: Person, party: Name) -> Text? {
  if not party.is_among(person.employers) {
    employer = try person.employers.first_where(it => are_alike(party, it))
    return "{person.name} may be conflicted, through {employer.text}."
  }

  partner =
    trails.partner_of(state.term, person.id) else return "{person.name} would be conflicted."
  "{person.name} would be conflicted, which rules out {state.clinic.name_of(partner)} too."
}
