// What the page tests share: a small clinic whose answers can be worked out by hand.
import json
import test_tabs { BrowserTab, becomes_true, css, open_blank_tab, role }
import ../rules/clinic { Case, CaseId, Supervisor }
import ../rules/fixtures {
  clinic_of, four_students, march, matter, pair_of, student, supervisor, team_of, term_of,
}
import ../rules/term { Term }

// Ana and Ben have Wren under Ruth and Lark under Sam. Cy and Di have Kite under Ruth, and Ana is
// conflicted on that. Ed has no partner, and Tern is open since nobody speaks Thai.
pub fn small_term() -> Term {
  students = [
    student("Ana", worked: ["Acme"], speaks: ["Spanish"], exams: [2]),
    student("Ben"),
    student("Cy", worked: ["Crown"], exams: [9]),
    student("Di", exams: [9]),
    student("Ed"),
  ]

  cases = [
    matter("Wren", hours: 30, parties: ["Dell"], needs: ["Spanish"], heard: [2, 16]),
    matter("Lark", hours: 20, heard: [16]),
    matter("Kite", hours: 40, parties: ["ACME Inc."], heard: [4]),
    matter("Tern", hours: 15, needs: ["Thai"], heard: [9]),
  ]

  records = clinic_of(students, [supervisor("Ruth"), supervisor("Sam", worked: ["Bolt"])], cases)
  term_of(records, [team_of(0, 1), team_of(0, 1, under: 1), team_of(2, 3)])
}

// With Lark heard a day later, one supervisor can attend all of Ana and Ben's hearings.
pub fn small_term_without_clash() -> Term {
  var records = small_term().clinic
  records.cases[CaseId(1)].hearings = [march(17)]
  small_term().with_records(records)
}

// A case that's pinned to Ana and Ben under Ruth.
pub fn wren(heard: List<Int> = [2]) -> Case {
  matter("Wren", parties: ["Dell"], heard: heard, pinned: [0, 1], pinned_supervisor: 0)
}

// A case that's pinned to Cy and Di under Ruth.
pub fn kite() -> Case {
  matter("Kite", parties: ["Acme"], heard: [2], pinned: [2, 3], pinned_supervisor: 0)
}

// Each case that's pinned to a whole team has it. Unless they're replaced, Ruth's two cases are
// both heard on March 2.
pub fn clashing_term(
  ruth: Supervisor = supervisor("Ruth"),
  sam: Supervisor = supervisor("Sam"),
  cases: List<Case> = [wren(), kite()],
) -> Term {
  var records = clinic_of(four_students(), [ruth, sam], cases)
  records.pinned_pairs = [pair_of(0, 1), pair_of(2, 3)]
  var term = Term(records)
  for id, case in records.cases {
    if case.pins.students is [one, other] and case.pins.supervisor is some(pinned) {
      _ = term.staff(id, team_of(Int(one), Int(other), under: Int(pinned)))
    }
  }

  term
}

pub fn open_with(term: Term) -> BrowserTab {
  tab = open_blank_tab()
  tab.store(:local, "clinic", json.fill(`{"term": ?}`, term))
  tab.visit("/")
  tab
}

pub fn figures(tab: BrowserTab) -> List<Text> { tab.texts(css(".stats dd")) }
pub fn open_cases(tab: BrowserTab) -> List<Text> { tab.texts(css(".open-case h3")) }

pub fn cases_of(tab: BrowserTab, pair: Str) -> List<Text> {
  tab.texts(css(".pair[aria-label='{pair}'] h3"))
}

pub const run_buttons: List<Text> = ["Run the planner", "Plan from scratch"]

// Waits for the run's report, so any earlier one is hidden first.
pub fn run_planner(tab: BrowserTab, button: Str = "Run the planner") {
  if tab.count(css(".report")) > 0 { tab.click("Hide") }
  tab.click(button)
  expect becomes_true(30s, () => tab.count(css(".report")) == 1)
}

// Returns every notice that's showing, the newest first.
pub fn notices(tab: BrowserTab) -> List<Text> { tab.texts(css(".toast > :not(button)")) }

pub fn go_to(tab: BrowserTab, screen: Str) { tab.click(role(:tab, screen)) }

pub fn choose(tab: BrowserTab, item: Str) {
  tab.click("Clinic menu")
  tab.click(item)
}

pub fn open_file(tab: BrowserTab, contents: [u8]) {
  choose(tab, "Open a backup")
  tab.add_file("backup.json", "application/json", contents)
  tab.drop_files(css(".drop-zone"), ["backup.json"])
}

// Returns what's in one column of the table that's showing. The first column is 1.
pub fn table_column(tab: BrowserTab, number: Int) -> List<Text> {
  tab.texts(css("tbody tr:not([aria-hidden]) > :nth-child({number})"))
}

// Goes to the Hearings screen, and returns each hearing's case and supervisor.
pub fn attendants(tab: BrowserTab) -> List<Text> {
  go_to(tab, "Hearings")
  supervisors = table_column(tab, 4)
  var found = table_column(tab, 2)
  for at, edit line in found { line.add(": {supervisors[at]}") }
  found
}

// The ways to press a button once too often.
pub type Press = double_click | enter_twice | enter_held | space_twice | space_held

pub fn press(tab: BrowserTab, button: Str, how: Press) {
  key = if how is :space_twice | :space_held { "space" } else { "enter" }
  match how {
    // The second press goes to whatever is at that point by then.
    :double_click => {
      tab.point_at(button, 8.0, 8.0)
      tab.double_click(button)
    }
    :enter_twice | :space_twice => {
      tab.press_in(button, key)
      tab.press(key)
    }
    :enter_held | :space_held => {
      tab.focus(button)
      tab.key_down(key)
      for _ in 0..5 { tab.key_repeat(key) }
      tab.key_up(key)
    }
  }
}
