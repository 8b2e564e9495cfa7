import random
import test_tabs { BrowserTab, css, open_blank_tab, wait }
import ../rules/fixtures { clinic_of, matter, student, supervisor, term_of }
import ./pages { Press, cases_of, go_to, open_cases, open_with, press, run_planner, table_column }

with test_tabs

const employers = "Past employers and other ties"
const parties = "Parties on all sides"

table Form | screen: Str   | button: Str | field: Str {
  cy       | "Students"    | "Edit Cy"   | employers
  ruth     | "Supervisors" | "Edit Ruth" | employers
  wren     | "Cases"       | "Edit Wren" | parties
}

fn open_clinic() -> BrowserTab {
  records = clinic_of([student("Cy"), student("Di")], [supervisor("Ruth")], [matter("Wren")])
  open_with(term_of(records, []))
}

fn open_form(tab: BrowserTab, form: Form) {
  go_to(tab, form.screen)
  tab.click(form.button)
}

fn saved_names(tab: BrowserTab) -> Text { table_column(tab, 2)[0] }

fn save_one_name(tab: BrowserTab, form: Form, name: Str) {
  open_form(tab, form)
  tab.type(form.field, name)
  tab.press("enter")
  tab.click("Save")
  expect saved_names(tab) == name
}

fn plan_with(person: Form, employer: Str, party: Str) -> BrowserTab {
  tab = open_clinic()
  save_one_name(tab, person, employer)
  save_one_name(tab, :wren, party)
  go_to(tab, "Teams")
  run_planner(tab)
  tab
}

test "a name with a comma is still one name after a reload, and after it's saved again" {
  tab = open_clinic()
  form = each(Form.cy, Form.wren)
  save_one_name(tab, form, "Smith, Jones & Brown LLP")
  tab.reload()
  open_form(tab, form)
  expect tab.count(css(".chip")) == 1
  tab.click("Save")
  expect saved_names(tab) == "Smith, Jones & Brown LLP"
}

test "a comma doesn't hide a student's conflict" {
  set_time_limit(120s)
  party = each("Smith, Jones & Brown LLP", `"Smith, Jones & Brown LLP"`, "Smith Jones and Brown")
  tab = plan_with(:cy, "Smith, Jones & Brown LLP", party)
  expect open_cases(tab) == ["Wren"]
  expect tab.texts(css(".open-case p"))
    == ["Fewer than two students are clear of conflicts. Cy is conflicted."]
}

test "a comma doesn't hide a supervisor's conflict" {
  tab = plan_with(
    :ruth,
    "Department of Children, Youth and Families",
    "Department of Children Youth and Families",
  )
  expect open_cases(tab) == ["Wren"]
  expect tab.texts(css(".open-case p")) == ["Every supervisor is conflicted."]
}

test "a space before an ending doesn't hide a conflict" {
  tab = plan_with(:cy, "Pepsi Co", "PepsiCo, Inc.")
  expect open_cases(tab) == ["Wren"]
}

test "a comma doesn't invent a conflict" {
  set_time_limit(120s)
  (employer, party, is_asked) = each(
    ("Meridian Bank, N.A.", "Harbor Bank, N.A.", false),
    ("Smith, Jones & Brown LLP", "Smith, Maria", true),
  )
  tab = plan_with(:cy, employer, party)
  if is_asked {
    tab.click("Hide")
    tab.click("Review conflicts")
    tab.click("They're different")
    go_to(tab, "Teams")
    run_planner(tab)
  }

  go_to(tab, "Cases")
  expect table_column(tab, 6) == ["Cy & Di, under Ruth"]
}

test "lists that were typed with commas are asked about, if they share a name" {
  tab = plan_with(:cy, "Crown, Quick-Mart", "J. Doe, QuickMart")
  expect tab.texts(css(".open-case p")) == ["Cy's possible conflict awaits your answer."]
  go_to(tab, "Conflicts")
  expect tab.texts(css("[aria-label='Names that look alike'] .doubt p"))
    == ["Cy has a tie to Crown, Quick-Mart, and J. Doe, QuickMart is a party in Wren."]
  tab.click("They're the same")
  go_to(tab, "Teams")
  expect tab.texts(css(".open-case p"))
    == ["Fewer than two students are clear of conflicts. Cy is conflicted."]
}

test "names that share only a legal ending aren't asked about" {
  tab = plan_with(:cy, "Acme, Inc.", "Bolt, Inc.")
  expect cases_of(tab, "Cy & Di") == ["Wren"]
  go_to(tab, "Conflicts")
  expect tab.count(css(".doubt")) == 0
}

test "pasted names end at line breaks and semicolons, and keep their commas" {
  tab = open_clinic()
  open_form(tab, :wren)
  tab.paste(parties, "Doe, Jane\nAcme, Inc.; Bolt")
  tab.click("Save")
  expect saved_names(tab) == "Doe, Jane · Acme, Inc. · Bolt"
}

type Ending = enter | semicolon | leaving | pasted_then_enter | pasted_line_break | pasted_tab

fn enter_name(tab: BrowserTab, field: Str, name: Str, ending: Ending) {
  match ending {
    :enter | :leaving => tab.type(field, name)
    :semicolon => tab.type(field, "{name};")
    :pasted_then_enter => tab.paste(field, name)
    :pasted_line_break => tab.paste(field, "{name}\r\n")
    :pasted_tab => tab.paste(field, "{name}\t")
  }

  if ending is :enter | :pasted_then_enter | :leaving {
    expect tab.value(field) == name
    tab.press(if ending == :leaving { "tab" } else { "enter" })
  }
}

const words: List<Text> = ["Doe", "Inc.", "N.A.", "LLP", "Jr.", "O'Neill", "Olé", "北京", `"Bo"`]
const joints: List<Text> = [", ", ",", " , ", ",, ", " ", " & ", "-", "/", ": ", " | "]

// The number keeps any two from being the same name.
fn drawn_name(edit rng: random.Rng, number: Int) -> Text {
  var name = "No {number}"
  for _ in 0..=rng.below(3) {
    name += joints[rng.below(joints.size)] + words[rng.below(words.size)]
  }

  name
}

test "whatever is entered as one name is saved as that name, however it's ended" {
  set_time_limit(120s)
  form = each(Form.cy, Form.ruth, Form.wren)
  var rng = random.new(Int(form))
  var endings = List.filled_by(3 * Ending.all.size, i => Ending.all[i % Ending.all.size])
  rng.shuffle(edit endings)

  tab = open_clinic()
  open_form(tab, form)
  expect tab.has_text(css("dialog small"), "A comma is part of the name.")
  var entered = List<Text>()
  for number, ending in endings {
    name = drawn_name(edit rng, number)
    enter_name(tab, form.field, name, ending)
    entered.push(name)
    expect tab.count(css(".chip")) == entered.size and tab.value(form.field) == ""
  }

  tab.click("Save")
  expect saved_names(tab) == entered.join(" · ")
}

fn open_with_chips() -> BrowserTab {
  tab = open_clinic()
  open_form(tab, :wren)
  tab.type(parties, `Acme; ;"Bolt; Nut";ACME;Crown;`)
  tab
}

test "a click on a name lets it be corrected, and it keeps its place" {
  tab = open_with_chips()
  tab.type(parties, "Dell")
  tab.click(css(".chip > *", text: "Acme"))
  expect tab.value(parties) == "Acme" and tab.is_focused(parties)
  tab.type(parties, "Apex")
  tab.click("Save")
  expect saved_names(tab) == `Apex · "Bolt; Nut" · Crown · Dell`
}

test "Backspace begins to correct the last name, and Escape puts it back" {
  tab = open_with_chips()
  for _ in 0..2 { tab.press("backspace") }
  expect tab.value(parties) == "Crow"
  tab.press("escape")
  tab.press("enter")
  expect saved_names(tab) == `Acme · "Bolt; Nut" · Crown`
}

test "a name is removed by its button, by the keys, or by erasing it" {
  tab = open_with_chips()
  tab.type(parties, "Dell;")
  for key in ["left", "left", "left", "right", "delete"] { tab.press(key) }
  expect tab.is_focused(parties)
  tab.click("Remove: Acme")
  tab.focus(parties)
  tab.key_down("backspace")
  for _ in 0..8 { tab.key_repeat("backspace") }
  tab.key_up("backspace")
  tab.click("Save")
  expect saved_names(tab) == `"Bolt; Nut"`
}

test "a double click on a name's × removes only that name" {
  set_time_limit(120s)
  three: List<Text> = ["Acme", "Dell", "Crown"]
  students = [student("Ana", worked: ["Dell"]), student("Ben")]
  records = clinic_of(students, [supervisor("Ruth")], [matter("Wren", parties: three)])
  tab = open_with(term_of(records, []))
  open_form(tab, :wren)
  press(tab, "Remove: Acme", :double_click)
  tab.click("Save")
  expect saved_names(tab) == "Dell · Crown"
  go_to(tab, "Teams")
  run_planner(tab)
  expect open_cases(tab) == ["Wren"]

  go_to(tab, "Students")
  tab.click("Edit Ben")
  tab.type(employers, "Acme; Dell; Crown;")
  press(tab, "Remove: Acme", :double_click)
  tab.click("Save")
  expect table_column(tab, 2) == ["Dell", "Dell · Crown"]
}

// These are equally wide, so each slides into just the place of the one before.
const alike: List<Text> = ["Local 1", "Local 2", "Local 3"]

fn open_with_alike(field: Str) -> BrowserTab {
  tab = open_clinic()
  open_form(tab, :wren)
  for name in alike { enter_name(tab, field, name, :enter) }
  tab
}

test "pressing any name's × once too often loses no other name" {
  set_time_limit(120s)
  (field, column) = each((parties, 2), ("Languages needed", 3))
  removed = alike[each(0, 2)]
  tab = open_with_alike(field)
  press(tab, "Remove: {removed}", Press.all[each(0..5)])

  // A second Enter is pressed in the field, and saves the form.
  if tab.count(css("dialog")) == 1 { tab.click("Save") }
  expect table_column(tab, column) == [alike.filter(name => name != removed).join(" · ")]
}

test "a double click on a name corrects that one, and not the next" {
  tab = open_with_alike(parties)
  press(tab, css(".chip-name", text: "Local 1"), :double_click)
  tab.type(parties, "Local 9")
  tab.click("Save")
  expect saved_names(tab) == "Local 9 · Local 2 · Local 3"
}

test "a paste goes where the caret is" {
  tab = open_clinic()
  open_form(tab, :wren)
  tab.type(parties, "Aclt")
  for _ in 0..2 { tab.press("left") }
  tab.paste(parties, "me\nBo")
  tab.click("Save")
  expect saved_names(tab) == "Acme · Bolt"
}

test "Save takes one click, even if the unfinished name needs a new row" {
  tab = open_with_chips()
  tab.type(parties, "The Department of Children and Youth and Families of the State")
  tab.point_at("Save", 10.0, 4.0)
  tab.pointer_down()
  wait(100ms)
  tab.pointer_up()
  expect tab.count(css("dialog")) == 0 and saved_names(tab).ends_with("of the State")
}

test "a long name fits a phone, and a click elsewhere ends it" {
  tab = open_with_chips()
  tab.resize(360, 740)
  tab.type(parties, "The Department of Children, Youth and Families of the State")
  tab.click("Code name")
  expect tab.count(css(".chip")) == 4 and tab.value(parties) == ""
  expect not tab.overflows_horizontally(css("dialog"))
}

test "Enter takes the suggestion that the arrows are on, and not what was typed too" {
  tab = open_clinic()
  save_one_name(tab, :cy, "Smith, Jones & Brown LLP")
  open_form(tab, :wren)
  tab.type(parties, "smith, j")
  for key in ["down", "enter", "enter"] { tab.press(key) }
  expect saved_names(tab) == "Smith, Jones & Brown LLP"
}

test "commas separate languages" {
  tab = open_clinic()
  go_to(tab, "Students")
  tab.click("Edit Di")
  tab.type("Languages spoken", "Spanish, French")
  tab.click("Save")
  expect table_column(tab, 3) == ["", "Spanish · French"]
  open_form(tab, :wren)
  tab.type("Languages needed", "French")
  tab.click("Save")
  expect table_column(tab, 3) == ["French"]
  go_to(tab, "Teams")
  run_planner(tab)
  expect cases_of(tab, "Cy & Di") == ["Wren"]
}

// The page wrote this when a comma still ended a name.
const earlier_term = `{"clinic":{"students":[[0,{"name":"Cy",`
  + `"employers":["Smith","Jones & Brown LLP"],"languages":[],"exam_days":[]}],`
  + `[1,{"name":"Di","employers":[],"languages":[],"exam_days":[]}]],`
  + `"supervisors":[[0,{"name":"Ruth","employers":[]}]],`
  + `"cases":[[0,{"code_name":"Wren","hours":10,"parties":["\"Smith, Jones & Brown LLP\""],`
  + `"languages":[],"hearings":[],"pins":{"students":[]}}]],"pinned_pairs":[],"told_apart":[]},`
  + `"plan":{"pairs":[{"first":0,"second":1}],`
  + `"teams":[[0,{"pair":{"first":0,"second":1},"supervisor":0}]]}}`

test "an earlier clinic or backup opens with the names and teams that it had" {
  tab = open_blank_tab()
  is_backup = each(false, true)
  if is_backup {
    tab.visit("/")
    tab.click("Clinic menu")
    tab.click("Open a backup")
    tab.add_file("backup.json", "application/json", earlier_term)
    tab.drop_files(css(".drop-zone"), ["backup.json"])
  } else {
    tab.store(:local, "clinic", `{"term":` + earlier_term + `}`)
    tab.visit("/")
  }

  expect cases_of(tab, "Cy & Di") == ["Wren"]
  expect tab.texts(css(".conflict-alert p")) == ["1 possible conflict needs your decision."]
  open_form(tab, :cy)
  tab.click("Save")
  expect saved_names(tab) == "Smith · Jones & Brown LLP"
}
