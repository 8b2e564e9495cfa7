// Draws each conflict of interest as a chain, from the party toward the case.
import icons { Icon }
import locale
import ../rules/trails { Trail }
import ../state
import ./case_sheet { CaseLink }
import ./name_checks { Doubts, IntakeCheck }
import ./screens
import ./wording { code_names_text, names_text }

live all_trails = trails.follow_all(state.term, state.cover)

pub view Conflicts() {
  <header>
    <hgroup>
      <h2>"Conflicts of interest"</h2>
      <p>"Whoever has a tie to a party is kept off that case, and so is their partner."</p>
    </hgroup>
  </header>
  <IntakeCheck/>
  <Doubts/>
  <section aria-label="How far each conflict reaches">
    <h2>"How far each conflict reaches"</h2>
    if @all_trails.is_empty() {
      <p class="muted">"No party is among anyone's past employers."</p>
    }
    for i, trail in @all_trails key i { <Chain trail={trail}/> }
  </section>
}

// Tells the board about conflicts that the director has to act on.
pub view ConflictAlert() {
  screens_needed = @all_trails.count(trail => trail.needs_screen())

  doubts = name_checks.doubts.size

  if screens_needed == 0 and doubts == 0 { return }

  <div class="notice conflict-alert screen-only">
    <Icon class="warning" name={icons.shield_alert}/>
    <p>
      if doubts > 0 {
        "{doubts.with_noun("possible conflict needs", "possible conflicts need")} your decision. "
      }
      if screens_needed > 0 {
        "{screens_needed.with_noun("conflict needs", "conflicts need")} an ethical screen."
      }
    </p>
    <button class="small" on.click={screens.show(:conflicts)}>"Review conflicts"</button>
  </div>
}

view Chain(trail: Trail) {
  role = if trail.person.id is :student(_) { "Conflicted student" } else { "Conflicted supervisor" }

  <article class="card trail">
    <div class="chain">
      <Stop kind="party" caption="Party">{names_text(trail.parties)}</Stop>
      <span class="tie"></span>
      <Stop kind="conflicted" caption={role}>{trail.person.name}</Stop>
      if trail.partner is some(partner) {
        <span class="tie"></span>
        <Stop kind="conflicted" caption="Partner, kept off too">
          {state.clinic.name_of(partner)}
        </Stop>
      }
      <span class="tie long" class.faint={not trail.needs_screen()}></span>
      if trail.needs_screen() {
        <Stop kind="exposed" caption="Shares other work">{go_between(trail)}</Stop>
        <span class="tie"></span>
      } else {
        <span class="wall"><Icon name={icons.shield_check}/>"Stops here"</span>
      }
      <Stop
        kind="case"
        caption={if state.term.teams.has(trail.case) { "Case" } else { "Open case" }}
      >
        <CaseLink id={trail.case}/>
      </Stop>
    </div>
    if trail.needs_screen() { <p class="advice">{advice(trail)}</p> }
  </article>
}

view Stop(kind: Literal, caption: Str, children: view()) {
  <div class="stop {kind}"><small>{caption}</small><strong>children()</strong></div>
}

// Names those on the case's team who also work with the conflicted person.
fn go_between(trail: Trail) -> Text {
  pair = state.term.teams[trail.case].pair
  var found = List<Text>()
  for member in trail.go_betweens {
    if member == :student(pair.first) { found.push(state.clinic.pair_name(pair)) }
    if member is :supervisor(id) { found.push(state.clinic.supervisors[id].name) }
  }

  locale.list(found)
}

fn advice(trail: Trail) -> Text {
  shared = code_names_text(state.clinic, trail.shared_cases)
  code_name = state.clinic.cases[trail.case].code_name
  "Needs an ethical screen: {trail.person.name} works on {shared} with {go_between(trail)}, who mustn't discuss {code_name} there."
}
