// The buttons that run the planner, and its report of what changed.
import icons { Icon }
import ../rules/changes
import ../state
import ./cases { AddCaseButton }
import ./wording { change_text }

pub view RunButtons() {
  is_busy = state.run_planner.running

  <div class="row screen-only">
    if not state.term.teams.is_empty() {
      <button
        class="ghost"
        data-tip="Keeps only what's pinned, for the most even hours"
        on.click={state.run_planner(from_scratch: true)}
      >
        "Plan from scratch"
      </button>
    }
    <AddCaseButton/>
    <button class="primary" aria-busy={is_busy} on.click={state.run_planner()}>
      <Icon name={icons.refresh_cw}/>"Run the planner"
    </button>
  </div>
}

pub view RunReport() {
  run = state.standing_run else return
  found = changes.between(run.before, run.after)

  <article class="card report screen-only" role="status">
    <div class="row">
      <h3>
        if found.is_empty() {
          "The planner found nothing worth changing"
        } else {
          "The planner made {found.size.with_noun("change", "changes")}"
        }
      </h3>
      <button class="ghost small end" on.click={state.dismiss_run()}>"Hide"</button>
    </div>
    if not found.is_empty() {
      <ul>
        for i, change in found key i { <li>{change_text(run.after.clinic, change)}</li> }
      </ul>
    }
  </article>
}
