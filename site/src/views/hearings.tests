import test_tabs { css, open_tab }
import ../rules/fixtures { clinic_of, matter, term_of }
import ./pages { go_to, open_with, small_term, table_column }

with test_tabs

test "each hearing is listed with who can go, and why anyone can't" {
  tab = open_with(small_term())
  go_to(tab, "Hearings")
  expect table_column(tab, 1) == [2, 4, 9, 16, 16].map(day => "Mar {day}, 2027")
  expect table_column(tab, 2) == ["Wren", "Kite", "Tern", "Wren", "Lark"]
  expect table_column(tab, 3) == ["Ben", "Cy & Di", "Nobody yet", "Ana", "Ben"]
  expect table_column(tab, 4) == ["Ruth", "Ruth", "", "Ruth", "Sam"]
  expect table_column(tab, 5) == [
    "Ana has an exam. Book an interpreter for Spanish.",
    "",
    "The case is open.",
    "Ben has another hearing.",
    "Ana has another hearing.",
  ]
}

test "the calendar marks hearings, exams, and the hearing that nobody covers" {
  tab = open_with(small_term())
  go_to(tab, "Hearings")
  expect tab.texts(css(".day.heard")) == ["2", "4", "9", "16"]
  expect tab.texts(css(".day.exams")) == ["2", "9"] and tab.texts(css(".day.uncovered")) == ["9"]
  expect tab.attribute(css(".day.uncovered"), "data-tip") == "Tern, 2 students in exams"
}

test "February and March 2027 begin on a Monday, and April on a Thursday" {
  tab = open_tab("/")
  go_to(tab, "Hearings")
  expect tab.texts(css(".card h3")) == ["February 2027", "March 2027", "April 2027"]
  expect tab.count(css(".day")) == 28 + 31 + 30
  expect tab.texts(css(".days > .day:nth-child(11)")) == ["4", "4", "1"]
}

test "the printout has every hearing, and not just the first 25" {
  cases = List.filled_by(26, n => matter("Case {n}", heard: [1 + n]))
  tab = open_with(term_of(clinic_of([], [], cases), []))
  go_to(tab, "Hearings")
  tab.set_printing(true)
  expect table_column(tab, 1).last() == "Mar 26, 2027"
}
