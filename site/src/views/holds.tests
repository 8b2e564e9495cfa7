// What the page does while a near match is unanswered.
import test_tabs { BrowserTab, css, open_tab }
import ../rules/clinic { CaseId, Clinic, StudentId, SupervisorId }
import ../rules/fixtures { clinic_of, matter, pair_of, student, supervisor, team_of, term_of }
import ../rules/names { Name }
import ./pages {
  cases_of, choose, go_to, open_cases, open_file, open_with, run_buttons, run_planner,
}

with test_tabs

const cy = StudentId(2)
const ruth = SupervisorId(0)
const avocet = CaseId(2)
const tie = Name("Wal-Mart Stores, Inc.")

// Cy and Di have the fewest hours, and so has Ruth, so they would be the first choice for Avocet.
fn awaiting_avocet() -> Clinic {
  students = [student("Ana"), student("Ben"), student("Cy"), student("Di", speaks: ["Spanish"])]
  cases = [
    matter("Wren", hours: 50, pinned: [0, 1], pinned_supervisor: 1),
    matter("Kite", pinned: [2, 3], pinned_supervisor: 0),
    matter("Avocet", parties: ["Walmart"]),
  ]

  Clinic {
    ..clinic_of(students, [supervisor("Ruth"), supervisor("Sam")], cases),
    pinned_pairs: [pair_of(0, 1), pair_of(2, 3)],
  }
}

fn with_tie_for_cy() -> Clinic {
  var records = awaiting_avocet()
  records.students[cy].employers = [tie]
  records
}

fn with_tie_for_ruth() -> Clinic {
  var records = awaiting_avocet()
  records.supervisors[ruth].employers = [tie]
  records
}

fn open_staffed(records: Clinic) -> BrowserTab {
  open_with(term_of(records, [team_of(0, 1, under: 1), team_of(2, 3)]))
}

fn answer(tab: BrowserTab, button: Str) {
  tab.click("Review conflicts")
  tab.click(button)
  go_to(tab, "Teams")
}

test "the planner passes over a pair whose near match is unanswered" {
  tab = open_staffed(with_tie_for_cy())
  run_planner(tab, button: each(run_buttons))
  expect cases_of(tab, "Ana & Ben") == ["Wren", "Avocet"]
}

test "a pair whose near match is unanswered isn't offered the case" {
  tab = open_staffed(with_tie_for_cy())
  tab.click("Avocet")
  expect tab.count(css(".verdicts button")) == 1 and tab.is_visible("Give and pin to Ana & Ben")
  expect tab.texts(css(".verdicts li:nth-child(2) small"))
    == ["Cy's possible conflict is unanswered, which holds back Di too."]
}

test "a case that nobody else can take waits for the answer" {
  var records = with_tie_for_cy()
  records.cases[avocet].languages = [Name("Spanish")]
  tab = open_staffed(records)
  run_planner(tab)
  expect tab.texts(css(".open-case p")) == ["Cy's possible conflict awaits your answer."]
  expect not ["Walmart", "Wal-Mart"].any(party => tab.screen().contains(party))

  are_different = each(true, false)
  answer(tab, if are_different { "They're different" } else { "They're the same" })
  expect tab.is_visible("Ready to staff") == are_different
  run_planner(tab)
  if are_different {
    expect cases_of(tab, "Cy & Di") == ["Kite", "Avocet"]
  } else {
    expect tab.texts(css(".open-case p"))
      == ["Everyone who speaks Spanish is ruled out. Di's pinned partner, Cy, is conflicted."]
  }
}

test "a supervisor whose near match is unanswered is passed over" {
  tab = open_staffed(with_tie_for_ruth())
  is_planned = each(true, false)
  if is_planned { run_planner(tab) }
  tab.click("Avocet")
  if not is_planned { tab.click("Give and pin to Cy & Di") }
  expect tab.texts(css(".standing strong")) == ["Cy & Di, under Sam"]
}

test "a case waits for the answer about its only supervisor who isn't conflicted" {
  supervisors = [supervisor("Ruth", worked: ["Dell"]), supervisor("Sam", worked: ["Dell Foods"])]
  cases = [matter("Wren", parties: ["Dell"])]
  tab = open_with(term_of(clinic_of([student("Ana"), student("Ben")], supervisors, cases), []))
  run_planner(tab)
  expect open_cases(tab) == ["Wren"]
  expect tab.texts(css(".open-case p")) == ["Sam's possible conflict awaits your answer."]
  tab.click("Wren")
  expect tab.count(css(".verdicts li")) == 1 and tab.count(css(".verdicts button")) == 0
  tab.click("Close")

  answer(tab, "They're different")
  tab.click("Wren")
  tab.click("Give and pin to Ana & Ben")
  expect tab.texts(css(".standing strong")) == ["Ana & Ben, under Sam"]
}

test "a pin doesn't override an unanswered near match" {
  name = each("Ruth", "Cy")
  var records = if name == "Ruth" { with_tie_for_ruth() } else { with_tie_for_cy() }
  edit pins = records.cases[avocet].pins
  if name == "Ruth" { pins.supervisor = ruth } else { pins.students = [cy] }
  tab = open_staffed(records)
  run_planner(tab)
  expect open_cases(tab) == ["Avocet"]
  expect tab.texts(css(".open-case p")) == ["{name}'s possible conflict awaits your answer."]
  tab.click("Avocet")
  expect tab.count(css(".verdicts button")) == 0
}

fn add_party(tab: BrowserTab, case: Str, party: Str) {
  go_to(tab, "Cases")
  tab.click("Edit {case}")
  tab.type("Parties on all sides", "{party};")
  tab.click("Save")
  go_to(tab, "Teams")
}

fn marked_cases(tab: BrowserTab) -> List<Text> { tab.texts(css(".case-row:has(.in-doubt) h3")) }

fn expect_kite_kept_and_marked(tab: BrowserTab) {
  expect cases_of(tab, "Cy & Di")[0] == "Kite" and marked_cases(tab) == ["Kite"]
  expect tab.texts(css(".case-row:has(.in-doubt) .supervised")) == ["Ruth"]
  expect not ["Walmart", "Wal-Mart", "Reopened", "reopened"].any(it => tab.screen().contains(it))
}

test "a question takes nobody off a case, and the board marks it" {
  set_time_limit(120s)
  tab = open_staffed(each(with_tie_for_cy(), with_tie_for_ruth()))
  expect marked_cases(tab) == []
  add_party(tab, "Kite", "Walmart")
  expect_kite_kept_and_marked(tab)
  tab.reload()
  expect_kite_kept_and_marked(tab)

  choose(tab, "Download a backup")
  other = open_tab("/", browser: "laptop")
  open_file(other, tab.downloads()[0].body)
  expect_kite_kept_and_marked(other)

  for button in run_buttons {
    run_planner(tab, button: button)
    expect_kite_kept_and_marked(tab)
  }

  tab.set_printing(true)
  expect tab.is_visible("Possible conflict on its team")
}

fn with_doubt_on_kite() -> BrowserTab {
  var records = with_tie_for_cy()
  records.remove_case(avocet)
  tab = open_staffed(records)
  add_party(tab, "Kite", "Walmart")
  tab
}

test "the mark goes when the names are told apart, and comes back if that answer lapses" {
  tab = with_doubt_on_kite()
  answer(tab, "They're different")
  expect marked_cases(tab) == [] and cases_of(tab, "Cy & Di") == ["Kite"]
  add_party(tab, "Wren", "Walmart")
  expect_kite_kept_and_marked(tab)
}

test "a marked case reopens when the names are the same" {
  tab = with_doubt_on_kite()
  answer(tab, "They're the same")
  expect open_cases(tab) == ["Kite"] and tab.is_visible("That change reopened Kite.")
}
