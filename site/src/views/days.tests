// The fields for hearings, exam days and days away. They take the month, the day and then the year.
import test_tabs { BrowserTab, css }
import ../rules/fixtures { clinic_of, matter, student, supervisor, team_of, term_of }
import ./pages { Press, go_to, open_with, press, table_column }

with test_tabs

table Form | screen: Str   | button: Str | noun: Str  | column: Int {
  wren     | "Cases"       | "Edit Wren" | "Hearing"  | 4
  ana      | "Students"    | "Edit Ana"  | "Exam day" | 4
  ruth     | "Supervisors" | "Edit Ruth" | "Day away" | 3
}

// The first day is 1.
fn Form.field(self, number: Int) -> Text { "{@noun} {number}" }
fn Form.remover(self, number: Int) -> Text { "Remove {@field(number).lower_ascii()}" }

fn open_form(form: Form, days: [Int]) -> BrowserTab {
  students = [student("Ana", exams: days), student("Ben")]
  records = clinic_of(students, [supervisor("Ruth", away: days)], [matter("Wren", heard: days)])
  tab = open_with(term_of(records, [team_of(0, 1)]))
  go_to(tab, form.screen)
  tab.click(form.button)
  tab
}

// Starts at the month.
fn press_keys(tab: BrowserTab, field: Str, keys: [Str]) {
  tab.focus(field)
  for _ in 0..2 { tab.press("left") }
  for key in keys { tab.press(key) }
}

fn expect_refusal(tab: BrowserTab, field: Str) {
  before = tab.stored(:local, "clinic")
  tab.click("Save")
  expect tab.count(css("dialog")) == 1 and tab.stored(:local, "clinic") == before
  expect tab.name_of(css("input:invalid")) == field and tab.is_focused(field)
}

fn save_days(tab: BrowserTab, form: Form) -> Text {
  tab.click("Save")
  expect tab.count(css("dialog")) == 0
  table_column(tab, form.column)[0]
}

test "hearings are saved in order and once each, and a blank field is no day" {
  tab = open_form(:wren, [16])
  for _ in 0..3 { tab.click("Add a day") }
  tab.type("Hearing 2", "2027-03-02")
  tab.type("Hearing 4", "2027-03-16")
  expect save_days(tab, :wren) == "Mar 2, 2027 · Mar 16, 2027"
}

test "April 31 stays in a hearing's field, and is refused until it's corrected" {
  tab = open_form(:wren, [15])
  press_keys(tab, "Hearing 1", ["0", "4", "3", "1"])
  if each(true, false) { tab.click("Add a day") }
  tab.type("Parties on all sides", "Acme")
  expect_refusal(tab, "Hearing 1")

  press_keys(tab, "Hearing 1", ["right", "3", "0"])
  expect save_days(tab, :wren) == "Apr 30, 2027" and table_column(tab, 2) == ["Acme"]
}

test "an exam day or a day away that has lost its month is refused until it's removed" {
  form = each(Form.ana, Form.ruth)
  tab = open_form(form, [15])
  press_keys(tab, form.field(1), ["backspace"])
  tab.click("Add a day")
  expect_refusal(tab, form.field(1))

  tab.click(form.remover(1))
  expect save_days(tab, form) == ""
}

// Each spoils March 15, 2027. Its mend retypes only the part that's wrong, so the result shows that
// the other parts have lasted.
table Slip   | keys: Str               | mend: Str             | mended: Str {
  impossible | "0 2 3 0"               | "right 2 8"           | "Feb 28, 2027"
  no_month   | "backspace"             | "0 1"                 | "Jan 15, 2027"
  no_day     | "0 2 backspace"         | "right 0 9"           | "Feb 9, 2027"
  no_year    | "right right backspace" | "right right 2 0 2 6" | "Mar 15, 2026"
  short_year | "0 1 0 5 2 7"           | "right right 2 0 2 7" | "Jan 5, 2027"
}

test "a bad date stays as it was typed, whatever else is done in its form" {
  set_time_limit(120s)
  (form, slip) = (Form.all[each(0..3)], Slip.all[each(0..5)])
  tab = open_form(form, [1, 15, 20, 25])
  press_keys(tab, form.field(2), slip.keys.split(' ').list())

  tab.click("Add a day")
  tab.click(form.remover(4))
  tab.type(form.field(3), "2027-03-21")
  tab.type(css("#parties, #employers"), "Acme; Bolt")
  tab.click("Remove: Acme")
  expect_refusal(tab, form.field(2))
  tab.click(form.remover(1))
  tab.type(css("#name"), "Abe")
  tab.press("enter")
  expect_refusal(tab, form.field(1))

  press_keys(tab, form.field(1), slip.mend.split(' ').list())
  expect save_days(tab, form) == "{slip.mended} · Mar 21, 2027"
}

test "a bad date in a new field is refused too" {
  tab = open_form(:wren, [])
  press_keys(tab, "Hearing 1", ["0", "4", "3", "0"])
  tab.click("Add a day")
  expect_refusal(tab, "Hearing 1")
  press_keys(tab, "Hearing 1", ["right", "right", "2", "0", "2", "7"])
  expect save_days(tab, :wren) == "Apr 30, 2027"
}

test "a bad date that's removed, or wholly erased, is no day and leaves the others" {
  tab = open_form(:wren, [15, 20])
  press_keys(tab, "Hearing 1", ["backspace"])
  tab.click("Add a day")
  expect_refusal(tab, "Hearing 1")
  if each(true, false) {
    tab.click("Remove hearing 1")
  } else {
    press_keys(tab, "Hearing 1", ["right", "backspace", "right", "backspace"])
  }

  expect save_days(tab, :wren) == "Mar 20, 2027"
}

test "pressing a day's × once too often removes only that day" {
  set_time_limit(120s)
  tab = open_form(:wren, [1, 15, 20])
  press(tab, "Remove hearing 1", Press.all[each(0..5)])
  expect save_days(tab, :wren) == "Mar 15, 2027 · Mar 20, 2027"
}
