import test_tabs { BrowserTab, css, open_tab, wait }
import ../rules/clinic { Clinic }
import ../rules/fixtures {
  clinic_of, four_students, matter, pair_of, student, supervisor, team_of, term_of,
}
import ../rules/term { Term }
import ./pages { cases_of, go_to, open_cases, open_with, run_planner, small_term, table_column }

with test_tabs

test "pinned teams stay, however uneven, until a pin is taken off" {
  students = four_students()
  records =
    clinic_of(students, [supervisor("Ruth"), supervisor("Sam")], [matter("Wren"), matter("Lark")])
  tab = open_with(term_of(records, [team_of(0, 1), team_of(0, 1)]))
  tab.click("Pin Wren")
  tab.click("Pin Lark")
  expect tab.attribute("Pin Lark", "data-tip") == "Pinned to Ana, Ben, and Ruth"
  tab.click(each("Run the planner", "Plan from scratch"))
  wait(1s)
  expect cases_of(tab, "Ana & Ben") == ["Wren", "Lark"]
  expect tab.texts(css(".supervised")) == ["Ruth", "Ruth"]

  tab.click("Hide")
  tab.click("Pin Lark")
  run_planner(tab)
  expect tab.texts(css(".report li"))
    == ["Lark moves to Cy & Di.", "Lark is now supervised by Sam."]
}

test "a pinned partner's conflict keeps a case open until the pair is unpinned" {
  tab = open_with(small_term())
  tab.click("Pin Cy & Di")
  tab.click("Add a case")
  tab.type("Parties on all sides", "Crown")
  tab.type("Pinned student 1", "Di")
  tab.type("Pinned student 2", "Di")
  tab.type("Pinned supervisor", "Sam")
  tab.click("Save")
  expect tab.attribute("Pin Avocet", "data-tip") == "Pinned to Di and Sam"
  run_planner(tab)
  expect tab.texts(css(".open-case p"))[1]
    == "A student who is pinned to it is ruled out. Di's pinned partner, Cy, is conflicted."

  tab.click("Hide")
  tab.click("Pin Cy & Di")
  run_planner(tab)
  expect open_cases(tab) == ["Tern"] and cases_of(tab, "Di & Ed").has("Avocet")
}

test "a partner can be pinned and unpinned on a student's form" {
  tab = open_with(small_term())
  for (choice, is_pressed) in [("Di", "true"), ("Planner's choice", "false")] {
    go_to(tab, "Students")
    tab.click("Edit Ed")
    tab.type("Pinned partner", choice)
    tab.click("Save")
    go_to(tab, "Teams")
    expect tab.attribute("Pin Di & Ed", "aria-pressed") == is_pressed
    expect tab.is_visible("Without a partner: Cy") and open_cases(tab) == ["Kite", "Tern"]
  }
}

test "a form that's saved untouched keeps its record and its pins" {
  tab = open_tab("/")
  for (screen, name) in [
    ("Cases", "Junco"), ("Students", "Dev Raman"), ("Supervisors", "Ruth Adler"),
  ] {
    go_to(tab, screen)
    tab.click("Edit {name}")
    tab.click("Save")
    expect tab.count(css("dialog")) == 0 and tab.is_disabled("Undo")
  }
}

// Ana can have only one partner, so only one of her two cases can be staffed.
test "planning from scratch doesn't drop a case that its pinned student has begun" {
  students = [
    student("Ana"),
    student("Ben", speaks: ["Thai"]),
    student("Cy", speaks: ["Urdu"]),
    student("Di"),
  ]
  cases = [
    matter("Wren", hours: 40, needs: ["Thai"], pinned: [0]),
    matter("Lark", needs: ["Urdu"], pinned: [0]),
  ]

  tab = open_with(term_of(clinic_of(students, [supervisor("Ruth")], cases), [team_of(0, 1)]))
  tab.click("Plan from scratch")
  wait(1s)
  expect tab.count(css(".report")) == 1
  expect cases_of(tab, "Ana & Ben") == ["Wren"] and open_cases(tab) == ["Lark"]
}

// Ana and Ben are pinned partners, and so are Cy and Di. Ed and Flo have none.
fn open_students() -> BrowserTab {
  students = ["Ana", "Ben", "Cy", "Di", "Ed", "Flo"].map(name => student(name))
  records = Clinic { ..clinic_of(students, [], []), pinned_pairs: [pair_of(0, 1), pair_of(2, 3)] }
  tab = open_with(Term(records))
  go_to(tab, "Students")
  tab
}

fn partners(tab: BrowserTab) -> List<Text> { table_column(tab, 5) }

test "choosing a partner who is pinned to someone else asks first" {
  tab = open_students()
  saved = tab.stored(:local, "clinic")
  tab.click("Edit Ed")
  tab.type("Languages spoken", "Thai")
  tab.type("Pinned partner", "Ana")
  tab.click("Save")
  expect tab.is_visible("Part Ana and Ben?")
  if each(true, false) { tab.click("Go back") } else { tab.press("escape") }
  expect tab.stored(:local, "clinic") == saved
  expect tab.has_text(css(".record-form .chip"), "Thai")

  tab.click("Save")
  tab.click("Part them")
  expect tab.count(css("dialog")) == 0
  expect partners(tab) == ["Ed", "", "Di", "Cy", "Ana", ""] and table_column(tab, 3)[4] == "Thai"
  go_to(tab, "Teams")
  expect tab.attribute("Pin Ana & Ed", "aria-pressed") == "true"

  tab.click("Undo")
  expect tab.attribute("Pin Ana & Ben", "aria-pressed") == "true"
  go_to(tab, "Students")
  expect partners(tab) == ["Ben", "Ana", "Di", "Cy", "", ""] and table_column(tab, 3)[4] == ""
}

// Ana has a pinned partner of her own, and Ed hasn't.
test "a form asks just when it would part two other students, and parts nobody until then" {
  set_time_limit(120s)
  (edited, chosen) = (each("Ana", "Ed"), each("Ben", "Cy", "Di", "Flo", "Planner's choice"))
  everyone: List<Text> = ["Ana", "Ben", "Cy", "Di", "Ed", "Flo"]
  tab = open_students()
  before = partners(tab)
  saved = tab.stored(:local, "clinic")
  tab.click("Edit {edited}")
  tab.type("Pinned partner", chosen)
  tab.click("Save")

  asked = everyone.filter(name => tab.is_visible("Part {chosen} and {name}?"))
  if not asked.is_empty() {
    expect tab.stored(:local, "clinic") == saved
    tab.click("Part them")
  }

  after = partners(tab)
  left_behind = everyone.filter(name => {
    at = everyone.find(name) else panic("each name is in the list")
    before[at] != after[at] and not [edited, chosen].has(name) and before[at] != edited
  })

  expect asked == left_behind and tab.count(css("dialog")) == 0
}

test "a yes doesn't part a pair that another tab pinned while the question was showing" {
  tab = open_students()
  other = open_tab("/")
  tab.click("Edit Ed")
  tab.type("Pinned partner", "Ana")
  tab.click("Save")

  go_to(other, "Students")
  other.click("Edit Ana")
  other.type("Pinned partner", "Flo")
  other.click("Save")

  tab.click("Part them")
  expect tab.is_visible("Part Ana and Flo?")
  tab.click("Go back")
  expect partners(other) == ["Flo", "", "Di", "Cy", "", "Ana"]
}
