// The term that the page shows, which is saved in the browser, and its Undo. Every change goes
// through here.
import json { Json }
import locale
import storage
import time { Date }
import worker
import extra/undo { History }
import ./example { example_term }
import ./loading
import ./planning/placing
import ./planning/planner
import ./rules/changes
import ./rules/clinic { CaseId, Clinic, Pair, SupervisorId }
import ./rules/cover { Cover }
import ./rules/lookalikes
import ./rules/takeover { Takeover }
import ./rules/term { Term }
import ./views/notices

data Saved { term: Term, is_example: Bool = false }
Saved is Json

pub data Run { before: Term, after: Term }

pub const storage_key = "clinic"

var history = History<Saved>.new(max_steps: 100)

// Another tab's work mustn't be erased by an Undo here.
live store = storage.slot(
  storage_key,
  Saved { term: example_term, is_example: true },
  on.outside_change: {
    @history.clear()
    check_stored_teams()
  },
)

task check_at_start { check_stored_teams() }

fn check_stored_teams() {
  text = Storage.get(:local, storage_key) else return
  if not @is_unreadable { loading.check_stored(text, @term) }
}

pub live term = @store.value.term
pub live clinic = @term.clinic
pub live cover = Cover(@term)
pub live is_example = @store.value.is_example
pub live is_unreadable = @store.is_unreadable
pub live can_undo = @history.can_undo()
pub live can_redo = @history.can_redo()

var last_run: Run? = none

// The latest run of the planner, for as long as its teams still stand.
pub live standing_run: Run? = if @last_run is some(run)
    and run.after.teams == @term.teams
    and Set.of(run.after.pairs) == Set.of(@term.pairs) {
  run
} else {
  none
}

pub fn pairs_by_name() -> List<Pair> {
  var pairs = copy @term.pairs
  locale.sort_by(edit pairs, pair => @clinic.pair_name(pair))
  pairs
}

fn save(next: Saved) {
  if next == @store.value { return }
  @history.record(@store.value)
  @store.set(next)
}

fn save_term(next: Term) { save(Saved { ..@store.value, term: next }) }

pub fn undo_change() {
  var saved = copy @store.value
  if @history.undo(edit saved) { @store.set(saved) }
}

pub fn redo_change() {
  var saved = copy @store.value
  if @history.redo(edit saved) { @store.set(saved) }
}

// With `from_scratch`, only the pins are kept.
pub action run_planner(from_scratch: Bool = false) {
  skip if running

  before = copy @term
  after = await worker.run(() => planner.rerun(before, from_scratch: from_scratch))
    else planner.rerun(before, from_scratch: from_scratch)
  if @term != before {
    notices.warn_of_stale_run()
    return
  }

  save_term(after)
  @last_run = Run { before, after }
  notices.warn_of_ended_choices(after.clinic, changes.ended_choices(before, after))
}

pub fn dismiss_run() { @last_run = none }

// Edits the records. A team that the edit rules out is taken off its case at once.
pub fn edit_records(make_edit: fn(edit Clinic)) {
  var records = copy @clinic
  make_edit(edit records)
  lookalikes.forget_lapsed_answers(@clinic, edit records)
  save_and_warn(@term.with_records(records))
}

fn save_and_warn(next: Term) {
  opened = next.open_cases().filter(id => @term.teams.has(id))
  ended = changes.ended_choices(@term, next)
  save_term(next)
  notices.warn_of_ended_choices(next.clinic, ended)
  notices.warn_of_reopened(next.clinic, opened)
}

pub fn give_case(id: CaseId, pair: Pair) {
  if placing.give(@term, @cover, id, pair) is some(next) { save_and_warn(next) }
}

pub fn hand_over(from: SupervisorId, to: SupervisorId) {
  offer = Takeover(@term, from, to)
  save_and_warn(takeover.hand_over(@term, from, to))
  notices.tell_of_takeover(@clinic, from, to, offer)
}

pub fn choose_attendant(id: CaseId, day: Date, chosen: SupervisorId?) {
  save_term(@term.choosing(id, day, chosen))
}

pub fn replace_term(next: Term, is_example: Bool = false) { save(Saved { term: next, is_example }) }

pub fn hide_example_notice() { save(Saved { ..@store.value, is_example: false }) }

pub fn can_read(stored: Str) -> Bool { json.try_decode<Saved>(stored) is not none }

// Removing what's stored makes the slot start over. So if its last save failed, as it does when
// there's no room, this saves that work again afterward.
pub fn keep_unsaved_work_through(remove: fn()) {
  unsaved: Saved? = if @store.has_failed { copy @store.value } else { none }
  remove()
  if unsaved is some(work) { @store.set(work) }
}
