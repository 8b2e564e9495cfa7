import test_tabs { css, open_tab, wait }
import ../planning/samples { dealt_out, under_way, with_ruth_away }
import ../rules/clinic { CaseId }
import ../rules/fixtures { clinic_of, four_students, matter, supervisor, team_of, term_of }
import ../rules/term { Term }
import ./pages {
  cases_of, figures, open_cases, open_with, run_planner, small_term, small_term_without_clash,
}

with test_tabs

// Swift has just arrived, and has no team yet.
fn awaiting_swift() -> Term {
  var records = small_term_without_clash().clinic
  records.cases[CaseId(4)] = matter("Swift", hours: 10)
  small_term_without_clash().with_records(records)
}

// Handing Wren to Sam gives each supervisor 50 hours, and takes Ana away from Kite's supervisor.
test "a new case goes to the least busy pair, and each change is reported" {
  tab = open_with(awaiting_swift())
  run_planner(tab)
  expect tab.texts(css(".report li"))
    == ["Wren is now supervised by Sam.", "Swift goes to Cy & Di, under Ruth."]
  expect figures(tab) == ["4 of 5", "4 of 5", "50", "4 of 5"]

  tab.reload()
  expect cases_of(tab, "Cy & Di") == ["Kite", "Swift"]
  run_planner(tab)
  expect tab.is_visible("The planner found nothing worth changing") and tab.is_disabled("Undo")
}

test "a run on the example staffs Osprey as README.md says, and one Undo takes it back" {
  set_time_limit(120s)
  tab = open_tab("/")
  expect figures(tab)[0] == "13 of 15" and open_cases(tab) == ["Heron", "Osprey"]
  run_planner(tab)
  report = tab.texts(css(".report li"))
  expect tab.is_visible("The planner made 10 changes") and report.size == 10
  expect report[9] == "Osprey goes to Imani Brooks & Luis Ortega, under Ruth Adler."
  expect figures(tab) == ["14 of 15", "12 of 12", "100–125", "17 of 18"]
  expect open_cases(tab) == ["Heron"]
  tab.click("Undo")
  expect figures(tab)[0] == "13 of 15"
}

test "after one day away, the report has just a trade of two cases" {
  set_time_limit(120s)
  tab = open_with(with_ruth_away(under_way(dealt_out(6, 3, 24)), [1]))
  run_planner(tab)
  report = tab.texts(css(".report li"))
  expect report.size == 2 and report[0] == "Case 1 is now supervised by Supervisor 3."
  expect report[1].ends_with(" is now supervised by Ruth.")
}

test "a run can be undone and redone, and its report goes with it" {
  tab = open_with(awaiting_swift())
  run_planner(tab)
  tab.click("Undo")
  expect open_cases(tab) == ["Tern", "Swift"] and tab.count(css(".report")) == 0
  tab.click("Redo")
  expect open_cases(tab) == ["Tern"]
  tab.press("ctrl+z")
  expect open_cases(tab) == ["Tern", "Swift"]
  tab.press("ctrl+shift+z")
  expect open_cases(tab) == ["Tern"]
}

test "Undo goes back 100 steps, and no further" {
  set_time_limit(120s)
  tab = open_with(small_term())
  tab.click("Pin Wren")
  for _ in 0..100 { tab.click("Pin Kite") }
  for _ in 0..100 { tab.click("Undo") }
  expect tab.is_disabled("Undo") and tab.attribute("Pin Wren", "aria-pressed") == "true"
}

test "a change that's made while the planner works isn't overwritten" {
  tab = open_with(awaiting_swift())
  run_planner(tab)
  tab.click("Plan from scratch")
  tab.click("Undo")
  wait(1s)
  expect open_cases(tab) == ["Tern", "Swift"]
  expect tab.is_visible("The clinic changed while the planner was working. Run it again.")
}

test "another tab's work shows here, and can't be overwritten by Redo" {
  tab = open_with(awaiting_swift())
  run_planner(tab)
  tab.click("Undo")
  run_planner(open_tab("/"))
  expect open_cases(tab) == ["Tern"] and tab.is_disabled("Redo")
}

test "planning from scratch evens out hours that a rerun would leave alone" {
  students = four_students()
  cases = [42, 42, 40, 40].map(hours => matter("Wren", hours: hours))
  teams = [team_of(0, 1), team_of(0, 1), team_of(2, 3), team_of(2, 3)]
  tab = open_with(term_of(clinic_of(students, [supervisor("Ruth")], cases), teams))
  run_planner(tab)
  expect figures(tab)[2] == "80–84"
  tab.click("Plan from scratch")
  wait(1s)
  expect figures(tab)[2] == "82"
}
