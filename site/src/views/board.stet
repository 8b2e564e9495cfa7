// The board: the open cases, each pair with its cases, and each supervisor's load.
import avatar { Avatar }
import locale
import ../rules/clinic { CaseId, Pair, SupervisorId }
import ../rules/holds
import ../rules/names
import ../rules/obstacles { obstacles }
import ../rules/workload { Load }
import ../state
import ./attendance { GapAlert }
import ./case_sheet { CaseLink }
import ./conflicts { ConflictAlert }
import ./pins { CasePin, PairPin }
import ./running { RunButtons, RunReport }
import ./welcome { FirstSteps }
import ./wording { obstacle_text, short_date }

pub view Board() {
  <header>
    <hgroup>
      <h2>"This term's teams"</h2>
      <p>
        "Two students and a supervisor for each case, clear of conflicts and free for its hearings."
      </p>
    </hgroup>
    <RunButtons/>
  </header>
  <RunReport/>
  if state.clinic.has_enough_to_plan() { <Figures/> } else { <FirstSteps/> }
  <GapAlert/>
  <ConflictAlert/>
  <OpenCases/>
  <Pairs/>
  <Supervisors/>
}

view Figures() {
  term = state.term
  hours = term.pairs.map(pair => workload.of_pair(term, pair).hours)
  covered = state.cover.days.values().sum(attending => attending.size)
  hearings = term.clinic.cases.values().sum(case => case.hearings.size)

  <dl class="stats">
    <div><dt>"Cases staffed"</dt><dd>"{term.teams.size} of {term.clinic.cases.size}"</dd></div>
    <div>
      <dt>"Students paired"</dt><dd>"{2 * term.pairs.size} of {term.clinic.students.size}"</dd>
    </div>
    <div><dt>"Hours per pair"</dt><dd>{range_text(hours)}</dd></div>
    <div><dt>"Hearings covered"</dt><dd>"{covered} of {hearings}"</dd></div>
  </dl>
}

fn range_text(numbers: [Int]) -> Text {
  (some(least), some(most)) = (numbers.min(), numbers.max()) else return "–"
  if least == most { "{least}" } else { "{least}–{most}" }
}

view OpenCases() {
  open = state.term.open_cases()

  if open.is_empty() { return }

  <section aria-label="Open cases">
    <h2>"Open cases"</h2>
    <div class="cards roomy">
      for id in open { <OpenCase id={id}/> }
    </div>
  </section>
}

view OpenCase(id: CaseId) {
  case = state.clinic.cases.get(id) else return
  found = obstacles(state.term, case)

  <article class="card open-case" class.blocked={not found.is_empty()}>
    <div class="row">
      <h3><CaseLink id={id}/></h3>
      <span class="muted">"{case.hours} h"</span>
      if found.is_empty() {
        <span class="badge success end">"Ready to staff"</span>
      } else {
        <span class="badge warning end">{found.size.with_noun("obstacle", "obstacles")}</span>
      }
      <CasePin id={id}/>
    </div>
    if found.is_empty() {
      <p>"Nothing is in its way. Run the planner to give it a team."</p>
    }
    for i, obstacle in found key i { <p>{obstacle_text(state.clinic, case, obstacle)}</p> }
  </article>
}

view Pairs() {
  term = state.term

  if term.clinic.students.is_empty() { return }

  most_hours = term.pairs.map(pair => workload.of_pair(term, pair).hours).max() else 0
  unpaired = term.clinic.students.keys().filter(id => term.pair_of(id) is none)

  <section aria-label="Pairs">
    <h2>"Pairs"</h2>
    if not unpaired.is_empty() {
      <p class="alert unpaired">
        "Without a partner: {locale.list(unpaired.map(id => term.clinic.name_of(id)))}"
      </p>
    }
    <div class="cards">
      for pair in state.pairs_by_name() key "{pair.first}-{pair.second}" {
        <PairCard pair={pair} most_hours={most_hours}/>
      }
    </div>
  </section>
}

view PairCard(pair: Pair, most_hours: Int) {
  load = workload.of_pair(state.term, pair)

  <article class="card pair" aria-label={state.clinic.pair_name(pair)}>
    <div class="members">
      for id in state.clinic.members_by_name(pair) {
        student = state.clinic.students[id]
        <div class="member">
          <Avatar name={student.name}/>
          <strong>{student.name}</strong>
          <small class="muted">{names.texts(student.languages).join(", ")}</small>
        </div>
      }
    </div>
    <div class="corner"><PairPin pair={pair}/></div>
    <HoursBar load={load} most_hours={most_hours}/>
    if load.cases.is_empty() { <p class="muted">"No cases yet."</p> }
    <ul>
      for id in load.cases { <CaseRow id={id}/> }
    </ul>
  </article>
}

view CaseRow(id: CaseId) {
  team = state.term.teams.get(id) else return
  case = state.clinic.cases[id]
  needs = ["{case.hours} h"] + names.texts(case.languages) + case.hearings.map(short_date)

  <li class="case-row tint-{tint(team.supervisor)}">
    <div>
      <h3><CaseLink id={id}/></h3>
      <small class="supervised">{state.clinic.supervisors[team.supervisor].name}</small>
      <small class="muted needs">{needs.join(" · ")}</small>
      if holds.is_team_in_doubt(state.clinic, id, team) {
        <span class="badge warning in-doubt">"Possible conflict on its team"</span>
      }
    </div>
    <CasePin id={id}/>
  </li>
}

// Each supervisor has one of five colors, which their cases share.
fn tint(supervisor: SupervisorId) -> Int {
  (state.clinic.supervisors.position(supervisor) else 0) % 5
}

// A bar with a segment for each case. Bars that share `most_hours` are to the same scale.
view HoursBar(load: Load, most_hours: Int) {
  <div class="hours">
    <div class="bar" aria-hidden="true">
      for id in load.cases {
        team = state.term.teams.get(id) else continue
        case = state.clinic.cases[id]
        percent = 100.0 * F64(case.hours) / F64(most_hours)
        <span
          class="tint-{tint(team.supervisor)}"
          style.width="{percent}%"
          data-tip="{case.code_name}, {case.hours} h"
        ></span>
      }
    </div>
    <strong class="total">"{load.hours} h"</strong>
  </div>
}

view Supervisors() {
  supervisors = state.clinic.supervisors
  most_hours =
    supervisors.map((id, _) => workload.of_supervisor(state.term, id).hours).max() else return

  <section aria-label="Supervisors">
    <h2>"Supervisors"</h2>
    <div class="cards">
      for id, supervisor in supervisors {
        load = workload.of_supervisor(state.term, id)
        code_names = load.cases.map(case => state.clinic.cases[case].code_name)
        <article class="card supervisor">
          <strong class="name">{supervisor.name}</strong>
          <HoursBar load={load} most_hours={most_hours}/>
          <small class="muted">
            if code_names.is_empty() { "No cases yet." } else { {code_names.join(", ")} }
          </small>
        </article>
      }
    </div>
  </section>
}
