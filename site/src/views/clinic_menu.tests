import csv
import test_tabs { BrowserTab, css, open_blank_tab, open_tab, wait }
import ../rules/clinic { CaseId, SupervisorId }
import ../rules/drawn { crowded_clinic, haphazard_term, pinned_clinic }
import ../rules/fixtures { march }
import ./pages { choose, figures, notices, open_cases, open_file, open_with, small_term }

with test_tabs

test "the roster has each case's team, and no parties" {
  tab = open_with(small_term())
  choose(tab, "Download the roster, without parties")
  rows = csv.rows(tab.downloads()[0].text(), ',').map(cells => cells.join("|"))
  expect rows == [
    "Case|Student|Partner|Supervisor|Hours|Languages|Hearings",
    "Wren|Ana|Ben|Ruth|30|Spanish|2027-03-02; 2027-03-16",
    "Lark|Ana|Ben|Sam|20||2027-03-16",
    "Kite|Cy|Di|Ruth|40||2027-03-04",
    "Tern||||15|Thai|2027-03-09",
  ]
}

test "a backup opens in another browser" {
  tab = open_with(small_term())
  choose(tab, "Download a backup")
  other = open_tab("/", browser: "laptop")
  open_file(other, tab.downloads()[0].body)
  expect figures(other) == ["3 of 4", "4 of 5", "40–50", "4 of 5"]
  expect other.count(css("dialog, .example")) == 0
}

// Such a clinic may have been saved before the page could match "Acme L. L. C." with Ana's "Acme".
test "a saved team that turns out to be conflicted isn't taken off its case in silence" {
  saved = json.encode(small_term()).replace(`"Dell"`, `"Acme L. L. C."`)
  tab = open_blank_tab()
  tab.store(:local, "clinic", `{"term":` + saved + `}`)
  tab.visit("/")
  expect open_cases(tab) == ["Wren", "Tern"]
  expect tab.is_visible("Reopened Wren, since the team that was saved breaks a rule.")
}

type Source = visit | backup | other_tab

fn load(saved: Str, source: Source) -> BrowserTab {
  tab = open_blank_tab()
  if source != :visit { tab.visit("/") }
  if source == :backup {
    open_file(tab, saved)
  } else {
    tab.store(:local, "clinic", `{"term":` + saved + `}`)
  }

  if source == :visit { tab.visit("/") }
  tab
}

// The teams are saved with the records of another clinic, so they may break any of the rules.
test "just the cases whose saved teams are refused are named, wherever a term is loaded from" {
  set_time_limit(120s)
  (seed, source) = (each(0..5), each(Source.all))
  staffed = haphazard_term(crowded_clinic(seed), seed)
  records = if seed == 0 { staffed.clinic } else { pinned_clinic(seed + 100) }
  saved = json.encode(staffed).replace(json.encode(staffed.clinic), json.encode(records))
  tab = load(saved, source)

  shown = tab.texts(css(".case-row h3"))
  lost =
    staffed.teams.keys().map(id => records.cases[id].code_name).filter(name => not shown.has(name))
  notices = tab.screen().lines().filter(line => line.contains("Reopened"))
  expect notices.size == Int(not lost.is_empty()) and lost.is_empty() == (seed == 0)
  for _, case in records.cases {
    expect notices.any(notice => notice.contains(case.code_name)) == lost.has(case.code_name)
  }
}

test "the notices about a load stay" {
  term = small_term().choosing(CaseId(0), march(2), SupervisorId(0))
  saved = json.encode(term).replace(`"Ruth","employers":[]`, `"Ruth","employers":["Dell","Acme"]`)
  tab = load(saved, each(Source.all))
  wait(1m)
  expect notices(tab) == [
    "Reopened Wren and Kite, since the teams that were saved break a rule.",
    "Your choice of who attends Wren's hearing on Mar 2 has ended.",
  ]
}

test "a file that isn't a backup changes nothing" {
  tab = open_with(small_term())
  open_file(tab, each(`{}`, "Dear Ruth"))
  expect tab.is_visible("That file isn't a backup from this page, so nothing has changed.")
  tab.click("Close")
  expect tab.is_disabled("Undo")
}

test "replacing a clinic asks first, and can be undone" {
  tab = open_with(small_term())
  choose(tab, "Start an empty clinic")
  tab.click("Cancel")
  expect figures(tab)[0] == "3 of 4"
  choose(tab, "Show the example")
  tab.click("Replace")
  expect figures(tab)[0] == "13 of 15" and tab.count(css(".example")) == 1
  tab.click("Undo")
  expect figures(tab)[0] == "3 of 4"
}

test "work that was entered over the example isn't replaced without asking" {
  tab = open_tab("/")
  tab.click("Pin Avocet")
  tab.click("Hide this notice")
  tab.reload()
  expect tab.count(css(".example")) == 0
  choose(tab, each("Start an empty clinic", "Show the example"))
  tab.click("Cancel")
  expect tab.attribute("Pin Avocet", "aria-pressed") == "true"
}

test "a backup doesn't replace a clinic without asking" {
  tab = open_with(small_term())
  open_file(tab, json.encode(Term(Clinic {})))
  tab.click("Cancel")
  tab.click("Close")
  expect figures(tab)[0] == "3 of 4" and tab.is_disabled("Undo")
}
