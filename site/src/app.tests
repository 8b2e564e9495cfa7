import test_tabs { BrowserTab, css, open_blank_tab, open_tab }
import ./rules/fixtures { clinic_of, matter, student, supervisor, term_of }
import ./views/pages { cases_of, figures, go_to, open_with, run_planner, small_term }

with test_tabs

fn add_person(tab: BrowserTab, button: Str, name: Str) {
  tab.click(button)
  tab.type("Full name", name)
  tab.click("Save")
}

test "a director goes from an empty clinic to a staffed case" {
  tab = open_tab("/")
  tab.click("Start your own clinic")
  for screen in Screen.all.reversed() { go_to(tab, screen.label) }
  tab.click("Enter students")
  add_person(tab, "Add a student", "Ben")
  add_person(tab, "Add a student", "Ana")
  go_to(tab, "Teams")
  tab.click("Add a case")
  tab.type("Pinned student 1", "Ben")
  tab.click("Save")
  expect tab.texts(css(".steps .done h3")) == ["Students", "Cases"]
  expect tab.texts(css(".open-case p")) == [
    "The students who could take it haven't been paired yet.",
    "The clinic has no supervisors yet.",
  ]

  tab.click("Enter supervisors")
  add_person(tab, "Add a supervisor", "Ruth")
  go_to(tab, "Teams")
  run_planner(tab)
  tab.reload()
  expect cases_of(tab, "Ana & Ben") == ["Avocet"]
  expect figures(tab) == ["1 of 1", "2 of 2", "40", "0 of 0"]
}

test "the page says so if what was saved can't be read" {
  tab = open_blank_tab()
  tab.store(:local, "clinic", "damaged")
  tab.visit("/")
  expect tab.has_text(css(".example"), "The clinic that was saved here couldn't be read.")
}

test "every screen fits a phone" {
  tab = open_tab("/")
  tab.resize(360, 740)
  for screen in Screen.all {
    go_to(tab, screen.label)
    expect not tab.overflows_horizontally(css("html"))
  }
}

// Each case has a conflict with one student, so that every screen has 120 things to list.
test "every screen prints all of its records" {
  set_time_limit(120s)
  codes = List.filled_by(120, n => "{1000 + n}")
  records = clinic_of(
    codes.map(code => student("Student {code}", worked: ["{code}-{code}"])),
    codes.map(code => supervisor("Supervisor {code}")),
    codes.map(code => matter("Case {code}", parties: ["{code}-{code}"], heard: [1])),
  )

  tab = open_with(term_of(records, []))
  for screen in Screen.all {
    go_to(tab, screen.label)
    tab.set_printing(true)
    printed = tab.screen()
    expect (screen, codes.count(code => printed.contains(code))) == (screen, codes.size)
    tab.set_printing(false)
  }
}

test "the Teams and Hearings screens name no party" {
  tab = open_with(small_term())
  for screen in [Screen.teams, :hearings, :cases] {
    go_to(tab, screen.label)
    expect ["Dell", "ACME"].any(party => tab.screen().contains(party)) == (screen == :cases)
  }
}

test "random use doesn't break the page" {
  set_time_limit(120s)
  open_with(small_term()).run_random_steps(80)
}
