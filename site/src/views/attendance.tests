import test_tabs { BrowserTab, css, open_blank_tab }
import ../rules/fixtures { matter, supervisor }
import ./pages {
  attendants, cases_of, clashing_term, figures, go_to, kite, open_file, open_with, run_planner,
  table_column, wren,
}

with test_tabs

// This is what the last version wrote for `clashing_term()`.
const old_backup = """
  \{"clinic":\{"students":[
    [0,\{"name":"Ana","employers":[],"languages":[],"exam_days":[]}],
    [1,\{"name":"Ben","employers":[],"languages":[],"exam_days":[]}],
    [2,\{"name":"Cy","employers":[],"languages":[],"exam_days":[]}],
    [3,\{"name":"Di","employers":[],"languages":[],"exam_days":[]}]],
  "supervisors":[[0,\{"name":"Ruth","employers":[]}],[1,\{"name":"Sam","employers":[]}]],
  "cases":[
    [0,\{"code_name":"Wren","hours":10,"parties":["Dell"],"languages":[],
      "hearings":["2027-03-02"],"pins":\{"students":[0,1],"supervisor":0}}],
    [1,\{"code_name":"Kite","hours":10,"parties":["Acme"],"languages":[],
      "hearings":["2027-03-02"],"pins":\{"students":[2,3],"supervisor":0}}]],
  "pinned_pairs":[\{"first":0,"second":1},\{"first":2,"second":3}],"told_apart":[]},
  "plan":\{"pairs":[\{"first":0,"second":1},\{"first":2,"second":3}],"teams":[
    [0,\{"pair":\{"first":0,"second":1},"supervisor":0}],
    [1,\{"pair":\{"first":2,"second":3},"supervisor":0}]]}}
  """

fn names_a_party(tab: BrowserTab) -> Bool {
  ["Acme", "Dell"].any(party => tab.screen().contains(party))
}

test "a clinic from the last version opens with its teams, and a stand-in gains no hours" {
  tab = open_blank_tab()
  is_backup = each(false, true)
  if not is_backup { tab.store(:local, "clinic", `{"term":` + old_backup + `}`) }
  tab.visit("/")
  if is_backup { open_file(tab, old_backup) }

  expect cases_of(tab, "Ana & Ben") == ["Wren"] and cases_of(tab, "Cy & Di") == ["Kite"]
  expect figures(tab)[3] == "2 of 2" and tab.count(css(".gap-alert")) == 0
  expect tab.texts(css(".supervisor .total")) == ["20 h", "0 h"]
  before = attendants(tab)
  expect table_column(tab, 4).sorted() == ["Ruth", "Sam, standing in for Ruth"]
  expect tab.count(css(".day.unsupervised")) == 0
  tab.reload()
  expect attendants(tab) == before
}

test "a hearing that nobody can attend is counted, marked and explained, and keeps its team" {
  tab = open_with(
    clashing_term(ruth: supervisor("Ruth", away: [2]), sam: supervisor("Sam", worked: ["Acme"]))
  )
  run_planner(tab)
  tab.set_printing(each(false, true))
  expect cases_of(tab, "Cy & Di") == ["Kite"] and figures(tab)[3] == "1 of 2"
  expect tab.is_visible("1 hearing has no supervisor.") and not names_a_party(tab)

  tab.set_printing(false)
  tab.click("Review hearings")
  expect attendants(tab) == ["Wren: Sam, standing in for Ruth", "Kite: No supervisor"]
  expect table_column(tab, 5) == ["", "Ruth is away. Sam is conflicted."] and not names_a_party(tab)
  expect tab.attribute(css(".day.unsupervised"), "data-tip") == "Wren, Kite (no supervisor)"
}

test "the Hearings screen and a case's panel say who attends, in print too" {
  ruth = supervisor("Ruth", away: [3, 4])
  tab = open_with(clashing_term(ruth: ruth, sam: supervisor("Sam", away: [4]), cases: [
    wren(heard: [2, 3, 4]),
  ]))
  expected: List<Text> = ["Ruth", "Sam, standing in for Ruth", "No supervisor"]
  go_to(tab, "Hearings")
  tab.set_printing(true)
  expect table_column(tab, 4) == expected

  tab.set_printing(false)
  go_to(tab, "Teams")
  tab.click("Wren")
  tab.set_printing(each(false, true))
  expect tab.texts(css(".attendance .attendant")) == expected
  expect tab.texts(css(".attendance small")) == ["Ruth is away. Sam is away."]
}

test "a stand-in waits for the answer to a near match" {
  (answer, attendant, notes) = each(
    ("They're different", "Sam, standing in for Ruth", ""),
    ("They're the same", "No supervisor", "Ruth is away. Sam is conflicted."),
  )

  (ruth, sam) = (supervisor("Ruth", away: [2]), supervisor("Sam", worked: ["Acme Foods"]))
  tab = open_with(clashing_term(ruth: ruth, sam: sam, cases: [wren(heard: []), kite()]))
  expect attendants(tab) == ["Kite: No supervisor"] and not names_a_party(tab)
  expect table_column(tab, 5) == ["Ruth is away. Sam's possible conflict awaits your answer."]
  go_to(tab, "Conflicts")
  tab.click(answer)
  expect attendants(tab) == ["Kite: {attendant}"] and table_column(tab, 5) == [notes]
}

test "a supervisor leaves their own hearing to a stand-in, if that covers one more" {
  lark = matter("Lark", heard: [2], pinned: [0, 1], pinned_supervisor: 1)
  tab = open_with(clashing_term(cases: [wren(), kite(), lark]))
  expect figures(tab)[3] == "2 of 3"
  expect attendants(tab)[2] == "Lark: Sam"
  expect table_column(tab, 4)[..2].sorted() == ["No supervisor", "Ruth"]
  (attended, missed) = if table_column(tab, 4)[0] == "Ruth" {
    ("Wren", "Kite")
  } else {
    ("Kite", "Wren")
  }

  tab.click(missed)
  expect tab.texts(css(".attendance small"))
    == ["Ruth is at {attended}'s hearing. Sam is at Lark's hearing."]
  tab.click("Close")

  go_to(tab, "Supervisors")
  tab.click("Add a supervisor")
  tab.type("Full name", "Noor")
  tab.type("Past employers and other ties", "Dell; Acme")
  tab.click("Save")
  expect attendants(tab)[2] == "Lark: Noor, standing in for Sam"
  expect table_column(tab, 4)[..2].sorted() == ["Ruth", "Sam, standing in for Ruth"]
  go_to(tab, "Teams")
  expect figures(tab)[3] == "3 of 3"
}
