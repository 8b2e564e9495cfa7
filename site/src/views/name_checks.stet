// Two checks on names: near matches in the records, and a party that the clinic may take on.
import unicode
import ../rules/lookalikes { Lookalike, are_alike }
import ../rules/names { Name }
import ../rules/people { Person }
import ../rules/trails
import ../state

pub live doubts = lookalikes.undecided(state.clinic)

pub view Doubts() {
  if @doubts.is_empty() { return }

  <section aria-label="Names that look alike">
    <h2>"Names that look alike"</h2>
    <p class="muted">
      "These don't count as conflicts unless you say that they're the same. Until you answer, the "
      "case isn't newly given to that person or their partner."
    </p>
    // Stet drops the rest of a double click only if it lands on another button, so the next
    // question mustn't inherit this one's.
    for at, it in @doubts key (it.person.id, it.employer.text, it.case, it.party.text) {
      <Doubt doubt={it} on.answer={go_on_from(at)}/>
    }
  </section>
}

// The focus goes to the next question itself, where a second Enter or Space answers nothing.
fn go_on_from(answered: Int) {
  if not @doubts.is_empty() {
    Window.focus_match(".doubt", min(answered, @doubts.size - 1))
  }
}

view Doubt(doubt: Lookalike, on.answer) {
  fn answer(are_same: Bool) {
    state.edit_records(it => {
      if are_same {
        lookalikes.confirm(edit it, doubt.party, doubt.employer)
      } else {
        lookalikes.dismiss(edit it, doubt.party, doubt.employer)
      }
    })

    on.answer()
  }

  case = state.clinic.cases.get(doubt.case) else return

  <div class="notice doubt" tabindex="-1">
    <p>
      "{doubt.person.name} has a tie to "<strong>{doubt.employer.text}</strong>
      ", and "<strong>{doubt.party.text}</strong>" is a party in {case.code_name}."
    </p>
    <button class="small" on.click={answer(are_same: true)}>"They're the same"</button>
    <button class="small" on.click={answer(are_same: false)}>"They're different"</button>
  </div>
}

pub view IntakeCheck() {
  var typed = ""
  live findings = findings_for(Name(@typed))

  <div class="card stack intake screen-only">
    <label>
      "Check a party before you take a case"
      <input
        type="search"
        autocomplete="off"
        placeholder="A person or an organization"
        value={edit @typed}
      />
    </label>
    if not unicode.trim(@typed).is_empty() {
      <div role="status">
        if @findings.is_empty() { <p>"No employer or party has that name, or one like it."</p> }
        for i, finding in @findings key i { <p>{finding}</p> }
      </div>
    }
  </div>
}

fn findings_for(party: Name) -> List<Text> {
  var found = people.everyone(state.clinic).filter_map(person => finding_about(person, party))
  for _, case in state.clinic.cases {
    for other in case.parties {
      if party.is_among([other]) or are_alike(party, other) {
        found.push("{other.text} is already a party in {case.code_name}.")
      }
    }
  }

  found
}

fn finding_about(person: Person, party: Name) -> Text? {
  if not party.is_among(person.employers) {
    employer = try person.employers.first_where(it => are_alike(party, it))
    return "{person.name} may be conflicted, through {employer.text}."
  }

  partner =
    trails.partner_of(state.term, person.id) else return "{person.name} would be conflicted."
  "{person.name} would be conflicted, which rules out {state.clinic.name_of(partner)} too."
}
