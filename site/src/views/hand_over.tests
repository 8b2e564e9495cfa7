import csv
import json
import test_tabs { BrowserTab, css }
import ../rules/clinic { CaseId, Clinic, StudentId }
import ../rules/fixtures {
  clinic_of, four_students, march, matter, student, supervisor, team_of, term_of,
}
import ../rules/names { Name }
import ../rules/term { Term }
import ./pages {
  attendants, choose, go_to, notices, open_with, run_buttons, run_planner, table_column,
}

with test_tabs

const ruth = SupervisorId(0)
const sam = SupervisorId(1)
const noor = SupervisorId(2)
const wren = CaseId(0)
const kite = CaseId(1)
const lark = CaseId(2)

fn four_cases() -> Clinic {
  clinic_of(four_students(), ["Ruth", "Sam", "Noor"].map(name => supervisor(name)), [
    matter("Wren", hours: 30, heard: [2]),
    matter("Kite", hours: 20, heard: [3]),
    matter("Lark", hours: 10, heard: [4]),
    matter("Tern", hours: 40, heard: [5]),
  ])
}

// Ruth has Wren and Kite, Sam has Lark, and Noor has Tern.
fn staffed(records: Clinic = four_cases()) -> Term {
  term_of(records, [team_of(0, 1), team_of(2, 3), team_of(0, 1, under: 1), team_of(2, 3, under: 2)])
}

fn open_dialog(tab: BrowserTab) {
  go_to(tab, "Supervisors")
  tab.click("Hand over cases from Ruth")
}

fn pick(tab: BrowserTab, name: Str) { tab.click(css("dialog strong", text: name)) }

fn handed_to_sam(term: Term) -> BrowserTab {
  tab = open_with(term)
  open_dialog(tab)
  pick(tab, "Sam")
  tab.click("Hand over")
  tab
}

fn backed_up(tab: BrowserTab) -> Term {
  choose(tab, "Download a backup")
  json.decode<Term>(tab.downloads().last()?.text() else panic("nothing was downloaded"))
}

// Returns a case's team and its pins, as its panel gives them.
fn standing(tab: BrowserTab, case: Str) -> Text {
  go_to(tab, "Teams")
  tab.click(case)
  found = tab.texts(css(".standing strong, .facts dd:last-child")).join(" | ")
  tab.click("Close")
  found
}

test "her cases go to the colleague and are pinned to him, and everything else follows" {
  tab = open_with(staffed())
  open_dialog(tab)
  expect tab.texts(css("dialog p")) == ["Ruth has 2 cases and 50 hours."]
  expect tab.texts(css("dialog label")) == ["Noor 40 hours", "Sam 10 hours"]
  expect tab.is_disabled("Hand over")
  pick(tab, "Sam")
  tab.click("Hand over")
  expect notices(tab) == ["Handed over to Sam: Wren and Kite."]
  expect table_column(tab, 1) == ["Noor", "Ruth", "Sam"]
  expect table_column(tab, 5) == ["40", "0", "60"]
  expect ["Wren", "Kite", "Lark", "Tern"].map(case => standing(tab, case)) == [
    "Ana & Ben, under Sam | Sam",
    "Cy & Di, under Sam | Sam",
    "Ana & Ben, under Sam | –",
    "Cy & Di, under Noor | –",
  ]

  expect attendants(tab) == ["Wren: Sam", "Kite: Sam", "Lark: Sam", "Tern: Noor"]
  choose(tab, "Download the roster, without parties")
  expect csv.rows(tab.downloads()[0].text(), ',').map(cells => "{cells[0]}: {cells[3]}")
    == ["Case: Supervisor", "Wren: Sam", "Kite: Sam", "Lark: Sam", "Tern: Noor"]
}

test "one Undo puts everything back, and Redo lasts through a reload" {
  tab = handed_to_sam(staffed())
  tab.click("Undo")
  expect backed_up(tab) == staffed() and tab.is_disabled("Undo")
  tab.click("Redo")
  tab.reload()
  expect ["Wren", "Kite"].map(case => standing(tab, case))
    == ["Ana & Ben, under Sam | Sam", "Cy & Di, under Sam | Sam"]
}

test "neither a run nor a plan from scratch gives the cases back" {
  tab = handed_to_sam(staffed())
  go_to(tab, "Teams")
  for button in run_buttons {
    run_planner(tab, button: button)
    teams = backed_up(tab).teams
    expect teams[wren].supervisor == sam and teams[kite].supervisor == sam
  }
}

test "pins to students stay, and so does an open case's pin to her" {
  var records = four_cases()
  records.cases[wren].pins = team_of(0, 1).as_pins()
  records.cases[CaseId(4)] = matter("Owl", pinned_supervisor: 0)
  tab = handed_to_sam(staffed(records: records))
  expect notices(tab) == ["Handed over to Sam: Wren and Kite."]
  expect standing(tab, "Wren") == "Ana & Ben, under Sam | Ana, Ben, and Sam"
  expect standing(tab, "Owl") == "This case is open. | Ruth"
}

test "she stands in when two of the colleague's hearings now clash" {
  var records = four_cases()
  records.cases[lark].hearings = [march(3)]
  records.supervisors[noor].days_away = [march(3)]
  tab = handed_to_sam(staffed(records: records))
  expect table_column(tab, 4) == ["1", "0", "3"]
  expect attendants(tab)
    == ["Wren: Sam", "Kite: Sam", "Lark: Ruth, standing in for Sam", "Tern: Noor"]
}

test "a choice of who attends lasts, even a choice of her" {
  (chosen, name) = each((noor, "Noor"), (ruth, "Ruth"))
  tab = handed_to_sam(staffed().choosing(kite, march(3), chosen))
  expect notices(tab) == ["Handed over to Sam: Wren and Kite."]
  expect attendants(tab)[1] == "Kite: {name}, standing in for Sam"
}

test "Escape and Cancel change nothing" {
  tab = open_with(staffed())
  open_dialog(tab)
  pick(tab, "Sam")
  if each(true, false) { tab.press("escape") } else { tab.click("Cancel") }
  expect tab.count(css("dialog")) == 0 and tab.is_focused("Hand over cases from Ruth")
  expect notices(tab) == [] and tab.is_disabled("Undo") and backed_up(tab) == staffed()
}

fn offered_for(tab: BrowserTab) -> List<Str> {
  go_to(tab, "Supervisors")
  ["Noor", "Ruth", "Sam"].filter(name => tab.is_visible("Hand over cases from {name}"))
}

test "it's offered only for someone who has a staffed case" {
  tab = handed_to_sam(staffed())
  expect offered_for(tab) == ["Noor", "Sam"]
  tab.click("Undo")
  expect offered_for(tab) == ["Noor", "Ruth", "Sam"]
}

test "it isn't offered for the only supervisor" {
  var records = four_cases()
  records.remove_supervisor(sam)
  records.remove_supervisor(noor)
  tab = open_with(staffed(records: records))
  expect offered_for(tab) == [] and table_column(tab, 4) == ["2"]
}

// Sam is conflicted on Kite or only may be, and Noor is conflicted on both of Ruth's cases.
fn with_ties(for_sam: Str) -> Clinic {
  var records = four_cases()
  records.cases[wren].parties = [Name("Dell")]
  records.cases[kite].parties = [Name("Walmart")]
  records.cases[kite].pins.supervisor = ruth
  records.supervisors[sam] = supervisor("Sam", worked: [for_sam])
  records.supervisors[noor] = supervisor("Noor", worked: ["Dell", "Walmart"])
  records
}

test "she keeps a case that the colleague may not take, and the page says so before and after" {
  (tie, staying) = each(
    ("Walmart Inc.", "Ruth keeps Kite, since Sam is conflicted."),
    ("Wal-Mart Stores", "Ruth keeps Kite, since Sam's possible conflict awaits your answer."),
  )

  tab = open_with(staffed(records: with_ties(tie)))
  open_dialog(tab)
  expect tab.texts(css("dialog small"))
    == ["Ruth keeps Wren and Kite, since Noor is conflicted.", staying]
  expect tab.count(css("dialog input:disabled")) == 1
  pick(tab, "Sam")
  tab.click("Hand over")
  expect notices(tab) == ["Handed over to Sam: Wren.", staying]
  expect ["Wren", "Kite"].map(case => standing(tab, case))
    == ["Ana & Ben, under Sam | Sam", "Cy & Di, under Ruth | Ruth"]
}

test "a choice of her ends if she can't stand in, and the same Undo brings it back" {
  var records = four_cases()
  records.cases[kite].parties = [Name("Walmart")]
  records.supervisors[ruth] = supervisor("Ruth", worked: ["Wal-Mart Stores"])
  before = staffed(records: records).choosing(kite, march(3), ruth)
  tab = handed_to_sam(before)
  expect notices(tab) == [
    "Handed over to Sam: Wren and Kite.",
    "Your choice of who attends Kite's hearing on Mar 3 has ended.",
  ]

  expect attendants(tab)[1] == "Kite: Sam"
  tab.click("Undo")
  expect backed_up(tab) == before
}

test "ethical screens follow from the new teams" {
  var records = four_cases()
  records.cases[kite].parties = [Name("Acme")]
  records.students[StudentId(0)] = student("Ana", worked: ["Acme"])
  tab = handed_to_sam(staffed(records: records))
  go_to(tab, "Conflicts")
  expect tab.texts(css(".stop strong")) == ["Acme", "Ana", "Ben", "Sam", "Kite"]
}

fn save_in_another_tab(tab: BrowserTab, term: Term) {
  tab.store(:local, "clinic", json.fill(`{"term": ?}`, term))
}

test "the dialog follows another tab that rules out or removes the colleague, or removes her" {
  var records = with_ties("Bolt")
  tab = open_with(staffed(records: records))
  open_dialog(tab)
  pick(tab, "Sam")
  expect not tab.is_disabled("Hand over")
  if each(true, false) {
    records.supervisors[sam].employers = [Name("Dell"), Name("Walmart")]
  } else {
    records.remove_supervisor(sam)
  }

  save_in_another_tab(tab, staffed(records: records))
  expect tab.is_disabled("Hand over") and tab.count(css("dialog input:checked")) == 0

  records.remove_supervisor(ruth)
  save_in_another_tab(tab, staffed(records: records))
  expect tab.count(css("dialog")) == 0
  save_in_another_tab(tab, staffed())
  expect tab.count(css("dialog")) == 0
}

test "it works by keyboard, and the focus stays in the table" {
  tab = open_with(staffed())
  go_to(tab, "Supervisors")
  tab.focus("Remove Noor")
  for key in ["tab", "enter", "down", "tab", "tab", "enter"] { tab.press(key) }
  expect notices(tab) == ["Handed over to Sam: Wren and Kite."]
  expect tab.count(css(".data-table:focus-within")) == 1
  tab.press("ctrl+z")
  expect table_column(tab, 5) == ["40", "50", "10"]
}

test "it fits a phone, and isn't printed" {
  var records = with_ties("Walmart")
  records.supervisors[noor].name = "Noor Wolfeschlegelsteinhausenbergerdorff-Siddiqui"
  tab = open_with(staffed(records: records))
  tab.resize(360, 740)
  open_dialog(tab)
  expect not ["html", ".data-table", "dialog"].any(part => tab.overflows_horizontally(css(part)))
  box = tab.bounding_box(css("dialog"))
  expect box.x >= 0.0 and box.x + box.width <= 360.0

  expect tab.screen().contains("Hand over")
  tab.set_printing(true)
  expect tab.screen().contains("Ruth") and not tab.screen().contains("Hand over")
}
