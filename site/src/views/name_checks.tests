import json
import test_tabs { BrowserTab, css, open_blank_tab, open_tab }
import ../rules/clinic { CaseId, StudentId, SupervisorId }
import ../rules/fixtures { clinic_of, march, matter, student, supervisor, team_of, term_of }
import ./pages { cases_of, go_to, open_cases, open_with, run_planner, small_term }

with test_tabs

fn open_with_doubt() -> BrowserTab {
  var records = small_term().clinic
  records.students[StudentId(1)] = student("Ben", worked: ["Dell Finance"])
  tab = open_with(small_term().with_records(records))
  expect tab.texts(css(".conflict-alert p"))
    == ["1 possible conflict needs your decision. 1 conflict needs an ethical screen."]
  tab.click("Review conflicts")
  expect tab.texts(css(".doubt p"))
    == ["Ben has a tie to Dell Finance, and Dell is a party in Wren."]
  tab
}

test "a near match that's confirmed becomes a conflict" {
  tab = open_with_doubt()
  tab.click("They're the same")
  expect tab.count(css(".doubt")) == 0 and tab.is_visible("That change reopened Wren.")
}

test "a near match that's dismissed changes no team, and isn't raised again" {
  tab = open_with_doubt()
  tab.click("They're different")
  tab.reload()
  expect open_cases(tab) == ["Tern"]
  expect tab.texts(css(".conflict-alert p")) == ["1 conflict needs an ethical screen."]
}

test "saying that one client isn't a tie doesn't answer for a later client of the same name" {
  students = [student("Ana", worked: ["Jane Doe"]), student("Ben")]
  records = clinic_of(students, [supervisor("Ruth")], [matter("Wren", parties: ["J. Doe"])])
  tab = open_with(term_of(records, [team_of(0, 1)]))
  tab.click("Review conflicts")
  tab.click("They're different")

  go_to(tab, "Teams")
  tab.click("Add a case")
  tab.type("Parties on all sides", "J. Doe;")
  tab.click("Save")
  expect tab.count(css(".conflict-alert")) == 1
  tab.click("Review conflicts")
  expect tab.texts(css(".doubt p"))
    .has("Ana has a tie to Jane Doe, and J. Doe is a party in Avocet.")
}

fn enter_name(tab: BrowserTab, screen: Str, button: Str, name: Str) {
  go_to(tab, screen)
  tab.click(button)
  if button.starts_with("Add") { tab.type(css("#name"), "Zed") }
  tab.type(css("#parties, #employers"), "{name};")
  tab.click("Save")
  go_to(tab, "Conflicts")
}

test "a person and a case that she hasn't answered for are asked about, however they're entered" {
  set_time_limit(120s)
  (screen, button, name, person, case) = each(
    ("Cases", "Add a case", "Dell", "Ben", "Zed"),
    ("Cases", "Edit Lark", "Dell", "Ben", "Lark"),
    ("Students", "Add a student", "Dell Finance", "Zed", "Wren"),
    ("Students", "Edit Cy", "Dell Finance", "Cy", "Wren"),
    ("Supervisors", "Add a supervisor", "Dell Finance", "Zed", "Wren"),
    ("Supervisors", "Edit Sam", "Dell Finance", "Sam", "Wren"),
  )

  tab = open_with_doubt()
  tab.click("They're different")
  enter_name(tab, screen, button, name)
  expect tab.texts(css(".doubt p"))
    .has("{person} has a tie to Dell Finance, and Dell is a party in {case}.")
}

test "an answer stands when its own case or person gains another name" {
  (screen, button) = each(("Cases", "Edit Wren"), ("Students", "Edit Ben"))
  tab = open_with_doubt()
  tab.click("They're different")
  enter_name(tab, screen, button, "Zenith")
  expect tab.count(css(".doubt")) == 0
}

test "an answer doesn't keep the party of a case that has been removed" {
  tab = open_with_doubt()
  tab.click("They're different")
  expect tab.stored(:local, "clinic")?.contains(`"Dell"`) == true
  go_to(tab, "Cases")
  tab.click("Remove Wren")
  tab.click("Remove")
  expect tab.stored(:local, "clinic")?.contains(`"Dell"`) == false
}

test "a party can be checked without entering a case" {
  tab = open_with(small_term())
  go_to(tab, "Conflicts")
  expect findings(tab, "acme") == [
    "Ana would be conflicted, which rules out Ben too.",
    "ACME Inc. is already a party in Kite.",
  ]
  expect findings(tab, "Bolt") == ["Sam would be conflicted."]
  expect findings(tab, "Crown Hotels") == ["Cy may be conflicted, through Crown."]
  expect findings(tab, "Zenith") == ["No employer or party has that name, or one like it."]
}

test "the check before intake finds the example's employers and parties by their initials" {
  tab = open_tab("/")
  go_to(tab, "Conflicts")
  expect findings(tab, "CHA") == [
    "Elena Marín may be conflicted, through City Housing Authority.",
    "Marcus Bell may be conflicted, through City Housing Authority.",
    "City Housing Authority is already a party in Dunlin.",
  ]
}

fn findings(tab: BrowserTab, party: Str) -> List<Text> {
  tab.type("Check a party before you take a case", party)
  tab.texts(css(".intake p"))
}

test "a shorter form of an employer's name is asked about, however either is spaced" {
  (employer, party) = each(
    ("Wal-Mart Stores, Inc.", "Walmart"),
    ("J. P. Morgan Chase", "JPMorgan"),
    ("Citibank, N.A.", "Citi Bank"),
    ("Amazon.com, Inc.", "Amazon"),
    ("PepsiCo", "Pepsi"),
    ("Jane Doe", "J.Doe"),
  )

  students = [student("Ana", worked: [employer]), student("Ben")]
  records = clinic_of(students, [supervisor("Ruth")], [matter("Wren", parties: [party])])
  tab = open_with(term_of(records, [team_of(0, 1)]))
  go_to(tab, "Conflicts")
  expect tab.texts(css(".doubt p"))
    == ["Ana has a tie to {employer}, and {party} is a party in Wren."]
  expect findings(tab, party)[0] == "Ana may be conflicted, through {employer}."
}

fn open_conflicts(employer: Str, party: Str) -> BrowserTab {
  students = [student("Cy", worked: [employer]), student("Di")]
  records = clinic_of(students, [supervisor("Ruth")], [matter("Avocet", parties: [party])])
  tab = open_with(term_of(records, []))
  go_to(tab, "Conflicts")
  tab
}

test "names that differ in a leading ending are asked about, and can be told apart" {
  (employer, party) = each(
    ("P.C. Richard", "L.P. Richard"),
    ("Co Nguyen", "Nguyen"),
    ("Corporation Service Company", "Service Corp."),
    ("LLC Romashka", "Romashka LLC"),
  )

  tab = open_conflicts(employer, party)
  expect tab.count(css(".trail")) == 0
  expect tab.texts(css(".doubt p"))
    == ["Cy has a tie to {employer}, and {party} is a party in Avocet."]
  tab.click("They're different")
  expect tab.count(css(".trail, .doubt")) == 0
  tab.click("Undo")
  tab.click("They're the same")
  expect tab.count(css(".trail")) == 1 and tab.count(css(".doubt")) == 0
}

test "names that differ only in a later ending are a conflict" {
  (employer, party) = each(
    ("P.C. Richard", "The PC Richard Co."),
    ("Co-op Bank", "Coop Bank"),
    ("Acme Inc. Pension Plan", "Acme Pension Plan"),
    ("The Limited", "The Limited, Inc."),
  )

  tab = open_conflicts(employer, party)
  expect tab.count(css(".trail")) == 1 and tab.count(css(".doubt")) == 0
}

test "everyday initials hold a student back, and the check before intake names her" {
  students = [student("Ana", worked: ["Department of Justice"]), student("Ben")]
  records = clinic_of(students, [supervisor("Ruth")], [matter("Wren", parties: ["DOJ"])])
  tab = open_with(term_of(records, []))
  run_planner(tab)
  expect open_cases(tab) == ["Wren"]
  go_to(tab, "Conflicts")
  expect tab.texts(css(".doubt p"))
    == ["Ana has a tie to Department of Justice, and DOJ is a party in Wren."]
  expect findings(tab, "DOJ")[0] == "Ana may be conflicted, through Department of Justice."
}

test "a name and its initials are asked about, whichever is the party" {
  set_time_limit(120s)
  (initials, name, count) = each(
    ("D.O.J.", "The Department of Justice", 1),
    ("BOA", "Bank of America", 1),
    ("FDIC", "Federal Deposit Insurance Corporation", 1),
    ("DOHMH", "Department of Health and Mental Hygiene", 1),
    ("DMV", "Department of Motor Vehicles", 1),
    ("IBM", "International Business Machines Corporation", 1),
    ("DOL", "Department of Justice", 0),
  )

  (employer, party) = each((name, initials), (initials, name))
  expect open_conflicts(employer, party).count(css(".doubt")) == count
}

test "a saved team that has a party's initials keeps its case, which is marked and asked about" {
  students = [student("Ana", worked: ["Department of Justice"]), student("Ben")]
  records = clinic_of(students, [supervisor("Ruth")], [matter("Wren", parties: ["DOJ"])])
  tab = open_with(term_of(records, [team_of(0, 1)]))
  expect cases_of(tab, "Ana & Ben") == ["Wren"] and tab.is_visible("Possible conflict on its team")
  go_to(tab, "Conflicts")
  expect tab.texts(css(".doubt p"))
    == ["Ana has a tie to Department of Justice, and DOJ is a party in Wren."]
}

test "a saved choice of a stand-in who has a party's initials ends, with a notice" {
  supervisors = [supervisor("Ruth"), supervisor("Sam", worked: ["Department of Justice"])]
  cases = [matter("Wren", parties: ["Zenith"], heard: [2])]
  term = term_of(clinic_of([student("Ana"), student("Ben")], supervisors, cases), [team_of(0, 1)])
  saved = json.fill(`{"term": ?}`, term.choosing(CaseId(0), march(2), SupervisorId(1)))

  // Until the page asked about such initials, it allowed that choice with "DOJ" as the party.
  tab = open_blank_tab()
  tab.store(:local, "clinic", saved.replace("Zenith", "DOJ"))
  tab.visit("/")
  expect cases_of(tab, "Ana & Ben") == ["Wren"]
  expect tab.is_visible("Your choice of who attends Wren's hearing on Mar 2 has ended.")
}
