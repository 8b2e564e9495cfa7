// The check on a record's name, which all three forms share.
import test_tabs { BrowserTab, css }
import ../rules/fixtures { clinic_of, matter, student, supervisor, team_of, term_of }
import ./pages { cases_of, go_to, open_with, small_term, table_column }

with test_tabs

fn open_with_wren_staffed() -> BrowserTab {
  supervisors = [supervisor("Ruth"), supervisor("Sam")]
  records = clinic_of([student("Ana"), student("Ben")], supervisors, [matter("Wren")])
  open_with(term_of(records, [team_of(0, 1)]))
}

fn rename(tab: BrowserTab, screen: Str, from: Str, to: Str) {
  go_to(tab, screen)
  tab.click("Edit {from}")
  tab.type(css("#name"), to)
  tab.click("Save")
}

test "a supervisor can have a student's name, but not a colleague's, whatever its spaces" {
  tab = open_with_wren_staffed()
  rename(tab, "Supervisors", "Sam", " RUTH ")
  expect tab.is_visible("That name is already in use.")
  tab.type("Full name", " Ana ")
  tab.click("Save")
  expect table_column(tab, 1) == ["Ana", "Ruth"]
  expect tab.stored(:local, "clinic")?.contains(" Ana ") == false
}

test "a record doesn't clash with its own old name" {
  tab = open_with_wren_staffed()
  rename(tab, "Cases", "Wren", " WREN ")
  rename(tab, "Students", "Ben", " BEN ")
  go_to(tab, "Teams")
  expect cases_of(tab, "Ana & BEN") == ["WREN"]
}

test "each form refuses a blank name or one that's in use, and takes the focus to it" {
  set_time_limit(120s)
  (screen, name, taken) =
    each(("Cases", "Wren", "Lark"), ("Students", "Ben", "Ana"), ("Supervisors", "Sam", "Ruth"))

  (typed, problem) = each((" ", "Enter a name."), (taken, "That name is already in use."))
  tab = open_with(small_term())
  rename(tab, screen, name, typed)
  expect tab.is_visible(problem) and tab.is_focused(css("#name"))
  tab.click("Cancel")
  expect tab.is_disabled("Undo")
}
