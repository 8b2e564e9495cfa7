// The term that the page shows, which is saved in the browser. Every change goes through here.
import json { Json }
import locale
import storage
import time { Date }
import worker
import extra/undo { History }
import widgets/toasts
import ./example { example_term }
import ./planning/placing
import ./planning/planner
import ./rules/changes
import ./rules/clinic { CaseId, Clinic, Pair, SupervisorId }
import ./rules/cover { Cover }
import ./rules/lookalikes
import ./rules/takeover { Takeover }
import ./rules/term { Choice, Plan, Term }
import ./views/wording { ended_choices_text, handed_over_text, staying_text }

data Saved { term: Term, is_example: Bool = false }
Saved is Json

// The teams and choices as they were written, before the rules have checked them.
pub data Unchecked { plan: Plan, choices: List<Choice> = [] }
pub Unchecked is Json

data UncheckedSaved { term: Unchecked }
UncheckedSaved is Json

pub data Run { before: Term, after: Term }

const storage_key = "clinic"

var history = History<Saved>.new(max_steps: 100)

// Another tab's work mustn't be erased by an Undo here.
live store = storage.slot(
  storage_key,
  Saved { term: example_term, is_example: true },
  on.outside_change: {
    @history.clear()
    check_stored_teams()
  },
)

task check_at_start { check_stored_teams() }

// Each text that was saved as the clinic but couldn't be read, and hasn't been discarded.
pub var unread_texts = find_unread_texts()
live other_tabs = storage.watch(storage_key, on.outside_change: @unread_texts = find_unread_texts())

pub live term = @store.value.term
pub live clinic = @term.clinic
pub live cover = Cover(@term)
pub live is_example = @store.value.is_example
pub live is_unreadable = @store.is_unreadable
pub live can_undo = @history.can_undo()
pub live can_redo = @history.can_redo()

var last_run: Run? = none

// The latest run of the planner, for as long as its teams still stand.
pub live standing_run: Run? = if @last_run is some(run)
    and run.after.teams == @term.teams
    and Set.of(run.after.pairs) == Set.of(@term.pairs) {
  run
} else {
  none
}

pub fn pairs_by_name() -> List<Pair> {
  var pairs = copy @term.pairs
  locale.sort_by(edit pairs, pair => @clinic.pair_name(pair))
  pairs
}

fn save(next: Saved) {
  if next == @store.value { return }
  @history.record(@store.value)
  @store.set(next)
}

fn save_term(next: Term) { save(Saved { ..@store.value, term: next }) }

pub fn undo_change() {
  var saved = copy @store.value
  if @history.undo(edit saved) { @store.set(saved) }
}

pub fn redo_change() {
  var saved = copy @store.value
  if @history.redo(edit saved) { @store.set(saved) }
}

// With `from_scratch`, only the pins are kept.
pub action run_planner(from_scratch: Bool = false) {
  skip if running

  before = copy @term
  after = await worker.run(() => planner.rerun(before, from_scratch: from_scratch))
    else planner.rerun(before, from_scratch: from_scratch)
  if @term != before {
    toasts.show("The clinic changed while the planner was working. Run it again.", kind: :warning)
    return
  }

  save_term(after)
  @last_run = Run { before, after }
  warn_of_ended_choices(changes.ended_choices(before, after))
}

pub fn dismiss_run() { @last_run = none }

// Edits the records. A team that the edit rules out is taken off its case at once.
pub fn edit_records(make_edit: fn(edit Clinic)) {
  var records = copy @clinic
  make_edit(edit records)
  lookalikes.forget_lapsed_answers(@clinic, edit records)
  save_and_warn(@term.with_records(records))
}

fn save_and_warn(next: Term) {
  opened = next.open_cases().filter(id => @term.teams.has(id))
  ended = changes.ended_choices(@term, next)
  save_term(next)
  warn_of_ended_choices(ended)
  if opened.is_empty() { return }

  code_names = locale.list(opened.map(id => next.clinic.cases[id].code_name))
  toasts.show("That change reopened {code_names}.", kind: :warning, duration: 10s)
}

fn warn_of_ended_choices(ended: [Choice], duration: Duration = 10s) {
  if ended.is_empty() { return }
  toasts.show(ended_choices_text(@clinic, ended), kind: :warning, duration: duration)
}

fn check_stored_teams() {
  text = Storage.get(:local, storage_key) else return
  if json.try_decode<UncheckedSaved>(text) is some(saved) and not @is_unreadable {
    warn_of_refused_teams(saved.term)
  }
}

// Follows the loading of a term. The notice stays, since she did nothing to make her expect one.
pub fn warn_of_refused_teams(saved: Unchecked) {
  ended = saved.choices.filter(it => @clinic.cases.has(it.case) and not @term.choices.has(it))
  warn_of_ended_choices(ended, duration: 0s)

  opened = @term.open_cases().filter(id => saved.plan.teams.has(id))
  if opened.is_empty() { return }

  code_names = locale.list(opened.map(id => @clinic.cases[id].code_name))
  reason = if opened.size == 1 {
    "team that was saved breaks"
  } else {
    "teams that were saved break"
  }

  toasts.show("Reopened {code_names}, since the {reason} a rule.", kind: :warning, duration: 0s)
}

pub fn give_case(id: CaseId, pair: Pair) {
  if placing.give(@term, @cover, id, pair) is some(next) { save_and_warn(next) }
}

pub fn hand_over(from: SupervisorId, to: SupervisorId) {
  offer = Takeover(@term, from, to)
  staying = staying_text(@clinic, from, to, offer)
  save_and_warn(takeover.hand_over(@term, from, to))
  if not staying.is_empty() { toasts.show(staying, kind: :warning, duration: 10s) }
  toasts.show(handed_over_text(@clinic, to, offer.taken), kind: :success, duration: 10s)
}

pub fn choose_attendant(id: CaseId, day: Date, chosen: SupervisorId?) {
  save_term(@term.choosing(id, day, chosen))
}

pub fn replace_term(next: Term, is_example: Bool = false) { save(Saved { term: next, is_example }) }

pub fn hide_example_notice() { save(Saved { ..@store.value, is_example: false }) }

// Such a text stays under the slot's key until the next save, when the slot moves it to
// "clinic.unread", or to "clinic.unread.2" and so on if that's taken.
fn unread_keys() -> List<Text> {
  moved = Storage.keys(:local).filter(key => key.starts_with("{storage_key}.unread"))
  if unread_in_place() is none { moved } else { moved + [storage_key] }
}

pub fn unread_in_place() -> Text? {
  text = try Storage.get(:local, storage_key)
  if json.try_decode<Saved>(text) is none { text } else { none }
}

fn find_unread_texts() -> List<Text> { unread_keys().filter_map(key => Storage.get(:local, key)) }

// This goes by the text, since another tab's save may have moved it to another key.
pub fn discard_unread(text: Str) {
  // If there was no room to move the text, the work that's been done since isn't saved yet.
  unsaved: Saved? = if @store.has_failed { copy @store.value } else { none }
  for key in unread_keys() {
    if Storage.get(:local, key) == text { _ = Storage.set(:local, key, none) }
  }

  if unsaved is some(work) { @store.set(work) }
  @unread_texts = find_unread_texts()
}
