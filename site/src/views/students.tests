import test_tabs { css, open_tab }
import ./pages { figures, go_to, open_cases, open_with, small_term, table_column }

with test_tabs

test "a student is added with all that was typed, even an entry that wasn't finished" {
  tab = open_with(small_term())
  go_to(tab, "Students")
  tab.click("Add a student")
  tab.type("Full name", " Bea ")
  tab.type("Exam day 1", "2027-05-04")
  for _ in 0..3 { tab.click("Add a day") }
  tab.type("Exam day 2", "2027-03-01")
  tab.type("Exam day 4", "2027-05-04")
  tab.type("Languages spoken", "Thai")
  tab.press("enter")
  tab.type("Past employers and other ties", "Gale, Inc.")
  tab.click("Save")

  expect table_column(tab, 1) == ["Ana", "Bea", "Ben", "Cy", "Di", "Ed"]
  expect table_column(tab, 2) == ["Acme", "Gale, Inc.", "", "Crown", "", ""]
  expect table_column(tab, 3) == ["Spanish", "Thai", "", "", "", ""]
  expect table_column(tab, 4)[1] == "Mar 1, 2027 · May 4, 2027"
  expect table_column(tab, 5) == ["Ben", "", "Ana", "Di", "Cy", ""]
  expect table_column(tab, 6) == ["50", "0", "50", "40", "40", "0"]
}

test "a blank or repeated name is refused, and a canceled form changes nothing" {
  tab = open_with(small_term())
  go_to(tab, "Students")
  tab.click("Edit Ben")
  tab.type("Full name", "  ")
  tab.click("Save")
  expect tab.is_visible("Enter a name.")
  tab.type("Full name", "ANA")
  tab.click("Save")
  expect tab.is_visible("That name is already in use.")
  tab.click("Cancel")
  expect tab.is_disabled("Undo")
  tab.click("Edit Ben")
  expect tab.value("Full name") == "Ben"
}

test "a conflict that comes to light takes the pair off the case at once" {
  tab = open_with(small_term())
  go_to(tab, "Students")
  tab.click("Edit Ben")
  tab.type("Past employers and other ties", "the dell company")
  tab.click("Save")
  expect tab.is_visible("That change reopened Wren.")
  go_to(tab, "Teams")
  expect open_cases(tab) == ["Wren", "Tern"]
  expect tab.texts(css(".open-case p"))[0]
    == "None of the present pairs qualifies. Ana & Ed would, but they aren't partners."
}

test "removing a student asks first, opens their cases, and can be undone" {
  tab = open_with(small_term())
  go_to(tab, "Students")
  tab.click("Remove Ana")
  tab.click("Cancel")
  expect table_column(tab, 1).size == 5
  tab.click("Remove Ana")
  tab.click("Remove")
  expect tab.is_visible("That change reopened Wren and Lark.")
  go_to(tab, "Teams")
  expect figures(tab) == ["1 of 4", "2 of 4", "40", "1 of 5"]
  tab.click("Undo")
  expect open_cases(tab) == ["Tern"]
}

test "a form that was left open doesn't erase a conflict that another tab has entered" {
  tab = open_with(small_term())
  other = open_tab("/")
  for each_tab in [tab, other] {
    go_to(each_tab, "Students")
    each_tab.click("Edit Ben")
  }

  other.type("Past employers and other ties", "Dell")
  other.click("Save")
  tab.type("Full name", "Benjamin")
  tab.click("Save")
  expect table_column(tab, 1)[1] == "Benjamin" and table_column(tab, 2)[1] == "Dell"
}

test "a form that was left open doesn't undo another tab's change of pinned partner" {
  was_pinned = each(false, true)
  tab = open_with(small_term())
  if was_pinned { tab.click("Pin Ana & Ben") }
  go_to(tab, "Students")
  tab.click("Edit Ben")
  open_tab("/").click("Pin Ana & Ben")

  tab.click("Save")
  go_to(tab, "Teams")
  expect tab.attribute("Pin Ana & Ben", "aria-pressed") == "{not was_pinned}"
}
