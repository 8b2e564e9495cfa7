import test_tabs { css, open_tab, role }
import ./pages { cases_of, go_to, open_cases, open_with, run_planner, small_term, table_column }

with test_tabs

test "the table lists each case with its team, until it's removed" {
  tab = open_with(small_term())
  go_to(tab, "Cases")
  expect table_column(tab, 1) == ["Kite", "Lark", "Tern", "Wren"]
  expect table_column(tab, 2) == ["ACME Inc.", "", "", "Dell"]
  expect table_column(tab, 3) == ["", "", "Thai", "Spanish"]
  expect table_column(tab, 4)[3] == "Mar 2, 2027 · Mar 16, 2027"
  expect table_column(tab, 5) == ["40", "20", "15", "30"]
  expect table_column(tab, 6)
    == ["Cy & Di, under Ruth", "Ana & Ben, under Sam", "Open", "Ana & Ben, under Ruth"]
  tab.click("Remove Lark")
  tab.click("Remove")
  expect table_column(tab, 1) == ["Kite", "Tern", "Wren"]
}

test "a new case passes over the least busy pair if one of them is conflicted" {
  tab = open_with(small_term())
  tab.click("Add a case")
  expect tab.value("Code name") == "Avocet"
  tab.type("Expected hours", "5")
  tab.type("Parties on all sides", "J. Doe; crown ltd")
  tab.click("Save")
  expect open_cases(tab) == ["Tern", "Avocet"]
  run_planner(tab)
  expect cases_of(tab, "Ana & Ben") == ["Wren", "Lark", "Avocet"]
}

test "hours that make no sense aren't saved" {
  tab = open_with(small_term())
  tab.click("Add a case")
  for typed in ["", "0", "-3", "2.5", "lots", "10000"] {
    tab.type("Expected hours", typed)
    tab.click("Save")
    expect tab.count(css("dialog")) == 1
  }

  tab.click("Cancel")
  expect open_cases(tab) == ["Tern"]
}

test "a case can have from 1 to 9,999 hours, but not another's code name" {
  hours = each("1", "9999")
  tab = open_with(small_term())
  go_to(tab, "Cases")
  tab.click("Add a case")
  tab.type("Expected hours", hours)
  tab.type("Code name", " wren")
  tab.click("Save")
  expect tab.is_visible("That name is already in use.")
  tab.type("Code name", "Avocet")
  tab.click("Save")
  expect table_column(tab, 5)[0].replace(",", "") == hours
}

test "a hearing that moves to the day of both students' exams reopens the case" {
  tab = open_with(small_term())
  go_to(tab, "Cases")
  tab.click("Edit Kite")
  tab.type("Hearing 1", "2027-03-09")
  tab.click("Save")
  expect tab.is_visible("That change reopened Kite.")
}

test "removing one hearing keeps the others" {
  tab = open_with(small_term())
  go_to(tab, "Cases")
  tab.click("Edit Wren")
  tab.click("Remove hearing 1")
  tab.click("Save")
  expect table_column(tab, 4)[3] == "Mar 16, 2027"
}

test "a known name is suggested, but isn't chosen unless it's picked" {
  tab = open_with(small_term())
  go_to(tab, "Cases")
  tab.click("Add a case")
  tab.type("Parties on all sides", "Cro")
  tab.press("enter")
  tab.type("Parties on all sides", "bol")
  tab.click(role(:option, "Bolt"))
  tab.click("Save")
  expect table_column(tab, 2)[0] == "Cro · Bolt"
}

test "a case's or a supervisor's form doesn't erase a name that another tab has entered" {
  (screen, button, field, row) = each(
    ("Cases", "Edit Lark", "Parties on all sides", 1),
    ("Supervisors", "Edit Ruth", "Past employers and other ties", 0),
  )

  tab = open_with(small_term())
  other = open_tab("/")
  for each_tab in [tab, other] {
    go_to(each_tab, screen)
    each_tab.click(button)
  }

  other.type(field, "Zenith")
  other.press("enter")
  other.click("Save")
  tab.click("Save")
  expect table_column(tab, 2)[row] == "Zenith"
}

test "each of the example's teams takes two lines at most, and the table fits the window" {
  tab = open_tab("/")
  tab.resize(each(1024, 1280), 1200)
  go_to(tab, "Cases")
  expect not tab.overflows_horizontally(css(".data-table"))
  heights =
    List.filled_by(15, row => tab.bounding_box(css("tbody tr[aria-rowindex='{row + 2}']")).height)
  expect heights.filter(height => height > 50.0) == []
}
