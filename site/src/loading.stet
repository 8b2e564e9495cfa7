// Loading a term drops each team and choice that breaks a rule. This finds what was dropped, by
// comparing the term with the text that it came from, and tells the director.
import json { Json }
import ./rules/term { Choice, Plan, Term }
import ./views/notices

// The teams and choices as they were written, before the rules have checked them.
data Unchecked { plan: Plan, choices: List<Choice> = [] }
Unchecked is Json

// This follows the layout of `Saved` in state.stet.
data UncheckedSaved { term: Unchecked }
UncheckedSaved is Json

pub fn check_stored(text: Str, loaded: Term) {
  if json.try_decode<UncheckedSaved>(text) is some(saved) { warn_of_refused(saved.term, loaded) }
}

pub fn check_backup(text: Str, loaded: Term) {
  warn_of_refused(json.try_decode<Unchecked>(text) else panic("a term has a plan"), loaded)
}

fn warn_of_refused(written: Unchecked, loaded: Term) {
  ended =
    written.choices.filter(it => loaded.clinic.cases.has(it.case) and not loaded.choices.has(it))
  opened = loaded.open_cases().filter(id => written.plan.teams.has(id))
  notices.warn_of_refused(loaded.clinic, ended, opened)
}
