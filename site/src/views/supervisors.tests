import test_tabs
import ./pages { go_to, open_with, small_term, table_column }

with test_tabs

test "supervisors are added, edited and removed, and lose a case that they're conflicted on" {
  tab = open_with(small_term())
  go_to(tab, "Supervisors")
  tab.click("Add a supervisor")
  tab.type("Full name", "Pia")
  tab.press("enter")
  expect table_column(tab, 1) == ["Pia", "Ruth", "Sam"]
  expect table_column(tab, 4) == ["0", "2", "1"] and table_column(tab, 5) == ["0", "70", "20"]

  tab.click("Edit Ruth")
  tab.type("Past employers and other ties", "Acme")
  tab.click("Save")
  expect tab.is_visible("That change reopened Kite.")
  tab.click("Remove Sam")
  tab.click("Remove")
  expect table_column(tab, 2) == ["", "Acme"] and table_column(tab, 5) == ["0", "30"]
}

test "a supervisor can't be given another's name" {
  tab = open_with(small_term())
  go_to(tab, "Supervisors")
  tab.click("Edit Sam")
  tab.type("Full name", "RUTH")
  tab.click("Save")
  expect tab.is_visible("That name is already in use.")
}

test "days away are listed in order and once each, and take nobody off a case" {
  tab = open_with(small_term())
  go_to(tab, "Supervisors")
  tab.click("Edit Ruth")
  for at, day in ["2027-03-16", "2027-03-02", "2027-03-16"] {
    tab.type("Day away {at + 1}", day)
    tab.click("Add a day")
  }

  tab.click("Save")
  tab.reload()
  go_to(tab, "Supervisors")
  expect table_column(tab, 3) == ["Mar 2, 2027 · Mar 16, 2027", ""]
  expect table_column(tab, 4) == ["2", "1"]

  tab.click("Edit Ruth")
  tab.click("Remove day away 1")
  tab.click("Save")
  expect table_column(tab, 3) == ["Mar 16, 2027", ""]
}
