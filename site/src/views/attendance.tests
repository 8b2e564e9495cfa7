import json
import test_tabs { BrowserTab, css, open_blank_tab, open_tab }
import ../rules/fixtures { clinic_of, march, matter, student, supervisor, team_of, term_of }
import ../rules/term { Term }
import ./pages {
  attendants, cases_of, choose, clashing_term, figures, go_to, kite, notices, open_file, open_with,
  run_planner, table_column, wren,
}

with test_tabs

// The page wrote this for `clashing_term()` before it had days away or choices of who attends.
const old_backup = """
  \{"clinic":\{"students":[
    [0,\{"name":"Ana","employers":[],"languages":[],"exam_days":[]}],
    [1,\{"name":"Ben","employers":[],"languages":[],"exam_days":[]}],
    [2,\{"name":"Cy","employers":[],"languages":[],"exam_days":[]}],
    [3,\{"name":"Di","employers":[],"languages":[],"exam_days":[]}]],
  "supervisors":[[0,\{"name":"Ruth","employers":[]}],[1,\{"name":"Sam","employers":[]}]],
  "cases":[
    [0,\{"code_name":"Wren","hours":10,"parties":["Dell"],"languages":[],
      "hearings":["2027-03-02"],"pins":\{"students":[0,1],"supervisor":0}}],
    [1,\{"code_name":"Kite","hours":10,"parties":["Acme"],"languages":[],
      "hearings":["2027-03-02"],"pins":\{"students":[2,3],"supervisor":0}}]],
  "pinned_pairs":[\{"first":0,"second":1},\{"first":2,"second":3}],"told_apart":[]},
  "plan":\{"pairs":[\{"first":0,"second":1},\{"first":2,"second":3}],"teams":[
    [0,\{"pair":\{"first":0,"second":1},"supervisor":0}],
    [1,\{"pair":\{"first":2,"second":3},"supervisor":0}]]}}
  """

fn names_a_party(tab: BrowserTab) -> Bool {
  ["Acme", "Dell"].any(party => tab.screen().contains(party))
}

test "a clinic from before days away opens with its teams, and a stand-in gains no hours" {
  tab = open_blank_tab()
  is_backup = each(false, true)
  if not is_backup { tab.store(:local, "clinic", `{"term":` + old_backup + `}`) }
  tab.visit("/")
  if is_backup { open_file(tab, old_backup) }

  expect cases_of(tab, "Ana & Ben") == ["Wren"] and cases_of(tab, "Cy & Di") == ["Kite"]
  expect figures(tab)[3] == "2 of 2" and tab.count(css(".gap-alert")) == 0
  expect tab.texts(css(".supervisor .total")) == ["20 h", "0 h"]
  before = attendants(tab)
  expect table_column(tab, 4).sorted() == ["Ruth", "Sam, standing in for Ruth"]
  expect tab.count(css(".day.unsupervised")) == 0
  tab.reload()
  expect attendants(tab) == before
}

test "a hearing that nobody can attend is counted, marked and explained, and keeps its team" {
  tab = open_with(
    clashing_term(ruth: supervisor("Ruth", away: [2]), sam: supervisor("Sam", worked: ["Acme"]))
  )
  run_planner(tab)
  tab.set_printing(each(false, true))
  expect cases_of(tab, "Cy & Di") == ["Kite"] and figures(tab)[3] == "1 of 2"
  expect tab.is_visible("1 hearing has no supervisor.") and not names_a_party(tab)

  tab.set_printing(false)
  tab.click("Review hearings")
  expect attendants(tab) == ["Wren: Sam, standing in for Ruth", "Kite: No supervisor"]
  expect table_column(tab, 5) == ["", "Ruth is away. Sam is conflicted."] and not names_a_party(tab)
  expect tab.attribute(css(".day.unsupervised"), "data-tip") == "Wren, Kite (no supervisor)"
}

test "the Hearings screen and a case's panel say who attends, in print too" {
  ruth = supervisor("Ruth", away: [3, 4])
  tab = open_with(clashing_term(ruth: ruth, sam: supervisor("Sam", away: [4]), cases: [
    wren(heard: [2, 3, 4]),
  ]))
  expected: List<Text> = ["Ruth", "Sam, standing in for Ruth", "No supervisor"]
  go_to(tab, "Hearings")
  tab.set_printing(true)
  expect table_column(tab, 4) == expected

  tab.set_printing(false)
  go_to(tab, "Teams")
  tab.click("Wren")
  tab.set_printing(each(false, true))
  expect tab.texts(css(".attendance .attendant")) == expected
  expect tab.texts(css(".attendance small")) == ["Ruth is away. Sam is away."]
}

test "a stand-in waits for the answer to a near match" {
  (answer, attendant, notes) = each(
    ("They're different", "Sam, standing in for Ruth", ""),
    ("They're the same", "No supervisor", "Ruth is away. Sam is conflicted."),
  )

  (ruth, sam) = (supervisor("Ruth", away: [2]), supervisor("Sam", worked: ["Acme Foods"]))
  tab = open_with(clashing_term(ruth: ruth, sam: sam, cases: [wren(heard: []), kite()]))
  expect attendants(tab) == ["Kite: No supervisor"] and not names_a_party(tab)
  expect table_column(tab, 5) == ["Ruth is away. Sam's possible conflict awaits your answer."]
  go_to(tab, "Conflicts")
  tab.click(answer)
  expect attendants(tab) == ["Kite: {attendant}"] and table_column(tab, 5) == [notes]
}

test "a supervisor leaves their own hearing to a stand-in, if that covers one more" {
  lark = matter("Lark", heard: [2], pinned: [0, 1], pinned_supervisor: 1)
  tab = open_with(clashing_term(cases: [wren(), kite(), lark]))
  expect figures(tab)[3] == "2 of 3"
  expect attendants(tab)[2] == "Lark: Sam"
  expect table_column(tab, 4)[..2].sorted() == ["No supervisor", "Ruth"]
  (attended, missed) = if table_column(tab, 4)[0] == "Ruth" {
    ("Wren", "Kite")
  } else {
    ("Kite", "Wren")
  }

  tab.click(missed)
  expect tab.texts(css(".attendance small"))
    == ["Ruth is at {attended}'s hearing. Sam is at Lark's hearing."]
  tab.click("Close")

  go_to(tab, "Supervisors")
  tab.click("Add a supervisor")
  tab.type("Full name", "Noor")
  tab.type("Past employers and other ties", "Dell; Acme")
  tab.click("Save")
  expect attendants(tab)[2] == "Lark: Noor, standing in for Sam"
  expect table_column(tab, 4)[..2].sorted() == ["Ruth", "Sam, standing in for Ruth"]
  go_to(tab, "Teams")
  expect figures(tab)[3] == "3 of 3"
}

const for_wren = "Who attends Wren on Mar 2, 2027"
const for_kite = "Who attends Kite on Mar 2, 2027"
const wren_notice = "Your choice of who attends Wren's hearing on Mar 2 has ended."
const with_noor: List<Text> = ["Wren: Noor, standing in for Ruth", "Kite: Ruth"]

fn offers(tab: BrowserTab, label: Str) -> List<Text> {
  tab.texts(css("select[aria-label='{label}'] option:not([value=''])"))
}

// Returns each line on the screen that tells of a choice that has ended.
fn endings_told(tab: BrowserTab) -> List<Text> {
  tab.screen().lines().filter(line => line.contains(" ended.")).map(line => "{line}")
}

// Noor has been added, and chosen for Wren's hearing.
fn chosen_term() -> Term {
  var records = clashing_term().clinic
  records.supervisors[SupervisorId(2)] = supervisor("Noor")
  clashing_term().with_records(records).choosing(CaseId(0), march(2), SupervisorId(2))
}

fn edit_record(tab: BrowserTab, screen: Str, name: Str, field: Str, text: Str) {
  go_to(tab, screen)
  tab.click("Edit {name}")
  tab.type(field, text)
  tab.click("Save")
}

test "a choice lasts through a run, a plan from scratch, a reload and a backup" {
  set_time_limit(120s)
  tab = open_with(clashing_term())
  go_to(tab, "Supervisors")
  tab.click("Add a supervisor")
  tab.type("Full name", "Noor")
  tab.click("Save")
  go_to(tab, "Hearings")
  expect offers(tab, for_kite) == ["Noor", "Ruth", "Sam"]
  tab.type(for_wren, "Noor")
  expect attendants(tab) == with_noor and offers(tab, for_kite) == ["Ruth", "Sam"]

  go_to(tab, "Teams")
  run_planner(tab)
  run_planner(tab, button: "Plan from scratch")
  expect attendants(tab) == with_noor and endings_told(tab) == []
  tab.reload()
  expect attendants(tab) == with_noor and endings_told(tab) == []

  choose(tab, "Download a backup")
  other = open_tab("/", browser: "laptop")
  open_file(other, tab.downloads()[0].body)
  expect attendants(other) == with_noor and offers(other, for_kite) == ["Ruth", "Sam"]
  expect other.texts(css(".choice option:checked")) == ["Noor", "No choice"]
}

test "a choice ends with a notice when its supervisor is no longer allowed, until an Undo" {
  (field, text) = each(
    ("Day away 1", "2027-03-02"),
    ("Past employers and other ties", "Dell"),
    ("Past employers and other ties", "Dell Foods"),
  )

  tab = open_with(chosen_term())
  edit_record(tab, "Supervisors", "Noor", field, text)
  expect tab.is_visible(wren_notice)
  go_to(tab, "Teams")
  expect figures(tab)[0] == "2 of 2"
  go_to(tab, "Hearings")
  expect table_column(tab, 4).sorted() == ["Ruth", "Sam, standing in for Ruth"]
  expect offers(tab, for_wren) == ["Ruth", "Sam"]
  tab.click("Undo")
  expect attendants(tab) == with_noor
  expect tab.texts(css(".choice option:checked")) == ["Noor", "No choice"]
}

test "two choices that end together get one notice, and one Undo brings both back" {
  cases = [matter("Wren", parties: ["Dell"], heard: [2, 9])]
  supervisors = [supervisor("Ruth"), supervisor("Sam")]
  var term =
    term_of(clinic_of([student("Ana"), student("Ben")], supervisors, cases), [team_of(0, 1)])
  for day in [2, 9] { term = term.choosing(CaseId(0), march(day), SupervisorId(1)) }

  tab = open_with(term)
  edit_record(tab, "Supervisors", "Sam", "Past employers and other ties", "Dell")
  expect notices(tab) == [
    "Your choices of who attends Wren's hearing on Mar 2 and Wren's hearing on Mar 9 have ended.",
  ]
  expect attendants(tab) == ["Wren: Ruth", "Wren: Ruth"]
  tab.click("Undo")
  expect attendants(tab) == ["Wren: Sam, standing in for Ruth", "Wren: Sam, standing in for Ruth"]
}

type Ending = supervisor_removed | date_changed | reopened | hearing_removed | case_removed

test "a choice ends with its supervisor, date or team, and goes in silence with its hearing" {
  ending = each(Ending.all)
  tab = open_with(chosen_term())
  match ending {
    :date_changed => edit_record(tab, "Cases", "Wren", "Hearing 1", "2027-03-03")
    :reopened => edit_record(tab, "Students", "Ana", "Past employers and other ties", "Dell")
    :hearing_removed => edit_record(tab, "Cases", "Wren", "Hearing 1", "")
    :supervisor_removed | :case_removed => {
      go_to(tab, if ending == :case_removed { "Cases" } else { "Supervisors" })
      tab.click(if ending == :case_removed { "Remove Wren" } else { "Remove Noor" })
      tab.click("Remove")
    }
  }

  is_told = ending is not (:hearing_removed | :case_removed)
  expect tab.is_visible(wren_notice) == is_told and endings_told(tab).size == Int(is_told)
  expect tab.stored(:local, "clinic") is some(saved) and saved.contains(`"choices":[]`)
  tab.click("Undo")
  expect attendants(tab) == with_noor
}

test "a choice comes before covering the most hearings, until it's taken off" {
  tab = open_with(clashing_term(sam: supervisor("Sam", worked: ["Acme"])))
  go_to(tab, "Hearings")
  expect offers(tab, for_kite) == ["Ruth"]
  tab.type(for_wren, "Ruth")
  expect attendants(tab) == ["Wren: Ruth", "Kite: No supervisor"] and offers(tab, for_kite) == []
  expect table_column(tab, 5) == ["", "Ruth is at Wren's hearing. Sam is conflicted."]

  go_to(tab, "Teams")
  tab.click("Wren")
  tab.type(for_wren, "No choice")
  tab.click("Close")
  expect attendants(tab) == ["Wren: Sam, standing in for Ruth", "Kite: Ruth"]
    and endings_told(tab) == []
  tab.click("Undo")
  expect attendants(tab) == ["Wren: Ruth", "Kite: No supervisor"]
}

test "a choice lasts when its case is given to another pair" {
  term = clashing_term()
  var records = copy term.clinic
  records.cases[CaseId(0)].pins.students = []
  tab = open_with(term.with_records(records).choosing(CaseId(0), march(2), SupervisorId(1)))
  tab.click("Wren")
  tab.click("Give and pin to Cy & Di")
  expect tab.texts(css(".standing strong")) == ["Cy & Di, under Ruth"]
  expect tab.texts(css(".choice option:checked")) == ["Sam"] and endings_told(tab) == []
}

// Lark is pinned to Ana and Ben, who have only Ben to send on March 2.
test "a run that reopens a case says that its choice has ended" {
  cases = [matter("Wren", needs: ["Thai"], heard: [2]), matter("Lark", heard: [2], pinned: [0, 1])]
  students = [student("Ana", speaks: ["Thai"], exams: [2]), student("Ben")]
  term = term_of(clinic_of(students, [supervisor("Ruth")], cases), [team_of(0, 1)])
  tab = open_with(term.choosing(CaseId(0), march(2), SupervisorId(0)))
  run_planner(tab)
  expect cases_of(tab, "Ana & Ben") == ["Lark"] and tab.is_visible(wren_notice)
}

test "a saved choice that breaks a rule isn't dropped in silence" {
  saved = json.encode(chosen_term()).replace(`"Noor","employers":[]`, `"Noor","employers":["Dell"]`)
  tab = open_blank_tab()
  tab.store(:local, "clinic", `{"term":` + saved + `}`)
  tab.visit("/")
  expect tab.is_visible(wren_notice)
}

test "two tabs can't choose one supervisor for two hearings on a day" {
  tab = open_with(clashing_term())
  other = open_tab("/")
  for each_tab in [tab, other] { go_to(each_tab, "Hearings") }
  tab.type(for_wren, "Sam")
  expect offers(other, for_kite) == ["Ruth"]
  other.type(for_kite, "Ruth")
  expect tab.texts(css(".choice option:checked")) == ["Sam", "Ruth"]
}

test "a choice in the example is work that isn't replaced without asking" {
  tab = open_tab("/")
  tab.click("Junco")
  tab.type("Who attends Junco on Apr 27, 2027", "Marcus Bell")
  tab.click("Close")
  choose(tab, "Start an empty clinic")
  expect tab.is_visible("Replace this clinic?")
}

// Sam has 100 hours to Ruth's 10, and she has Wren's hearing on March 2.
test "a run and Give and pin both prefer a supervisor who is free to one with fewer hours" {
  set_time_limit(120s)
  (day, away, pinned, chosen, stand_ins): (Int, Int, Int?, Text, Int) = each(
    (2, 9, none, "Sam", 0),
    (3, 9, none, "Ruth", 0),
    (3, 3, none, "Sam", 0),
    (2, 9, some(0), "Ruth", 1),
  )

  cases = [
    wren(),
    matter("Kite", parties: ["Acme"], heard: [day], pinned_supervisor: pinned),
    matter("Lark", hours: 100, pinned: [0, 1], pinned_supervisor: 1),
  ]

  tab = open_with(clashing_term(ruth: supervisor("Ruth", away: [away]), cases: cases))
  is_run = each(true, false)
  if is_run { run_planner(tab) }
  tab.click("Kite")
  if not is_run { tab.click("Give and pin to Cy & Di") }
  expect tab.texts(css(".standing strong")) == ["Cy & Di, under {chosen}"]
  tab.click("Close")
  expect figures(tab)[3] == "2 of 2"
  expect attendants(tab).count(line => line.contains("standing in")) == stand_ins
}

test "the example has a day away that needs a stand-in, even after a run" {
  tab = open_tab("/")
  if each(false, true) { run_planner(tab) }
  expect tab.count(css(".gap-alert")) == 0
  [line] = attendants(tab).filter(it => it.contains("standing in")) else panic("not one stand-in")
  expect line.starts_with("Junco: ") and line.ends_with(", standing in for Ruth Adler")
}
