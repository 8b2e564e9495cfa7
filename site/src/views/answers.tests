// That an answer goes to the question that she was on, and to no other.
import test_tabs { BrowserTab, css, wait }
import ../rules/fixtures { clinic_of, matter, student, supervisor, term_of }
import ./pages { Press, cases_of, go_to, open_cases, open_with, press, run_planner, table_column }

with test_tabs

table Answer | label: Str {
  same       | "They're the same"
  different  | "They're different"
}

// The first question is 0.
fn button(question: Int, answer: Answer) -> Text {
  css(".doubt:nth-of-type({question + 1}) button", text: answer.label)
}

fn questions(tab: BrowserTab) -> List<Text> { tab.texts(css(".doubt p")) }

const about_ana = "Ana has a tie to Acme Foods, and Acme is a party in Wren."
const about_ben = "Ben has a tie to Meridian Bank, N.A., and Meridian Bank is a party in Kite."

fn open_two_questions() -> BrowserTab {
  students = [
    student("Ana", worked: ["Acme Foods"]),
    student("Ben", worked: ["Meridian Bank, N.A."]),
  ]
  cases = [matter("Wren", parties: ["Acme"]), matter("Kite", parties: ["Meridian Bank"])]
  tab = open_with(term_of(clinic_of(students, [supervisor("Ruth")], cases), []))
  go_to(tab, "Conflicts")
  expect questions(tab) == [about_ana, about_ben]
  tab
}

test "saying twice that Ana's names are different leaves Ben's question, which can then be answered" {
  set_time_limit(120s)
  tab = open_two_questions()
  press(tab, button(0, :different), each(Press.double_click, Press.enter_twice, Press.enter_held))
  expect questions(tab) == [about_ben]
  go_to(tab, "Teams")
  run_planner(tab)
  expect cases_of(tab, "Ana & Ben") == ["Wren"] and open_cases(tab) == ["Kite"]

  tab.click("Hide")
  go_to(tab, "Conflicts")
  tab.click("They're different")
  go_to(tab, "Teams")
  run_planner(tab)
  expect cases_of(tab, "Ana & Ben") == ["Wren", "Kite"]
}

test "a double click on They're the same gives only Ana a tie, and one Undo takes it back" {
  tab = open_two_questions()
  press(tab, button(0, :same), :double_click)
  expect questions(tab) == [about_ben]
  go_to(tab, "Students")
  expect table_column(tab, 2) == ["Acme Foods · Acme", "Meridian Bank, N.A."]
  tab.click("Undo")
  go_to(tab, "Conflicts")
  expect questions(tab) == [about_ana, about_ben]
}

// Each question differs from the one before in its party, its case or its person. Ana's tie to
// Acme Freight is only asked about once Acme Foods has been told apart, and takes that one's place.
fn open_many_questions() -> BrowserTab {
  students = [
    student("Ana", worked: ["Acme Foods", "Acme Freight", "Bolt Foods", "Dell Foods"]),
    student("Ben", worked: ["Dell Bank"]),
  ]

  cases = [matter("Wren", parties: ["Acme", "Bolt"]), matter("Kite", parties: ["Dell"])]
  records = clinic_of(students, [supervisor("Ruth", worked: ["Dell Hotels"])], cases)
  tab = open_with(term_of(records, []))
  go_to(tab, "Conflicts")
  expect questions(tab).size == 5
  tab
}

test "wherever a question comes, pressing an answer once too often does what one click does" {
  set_time_limit(120s)
  (how, answer) = (Press.all[each(0..5)], each(Answer.same, Answer.different))
  tab = open_many_questions()
  for at, question in questions(tab) {
    tab.click(button(at, answer))
    expect not questions(tab).has(question)
    after_one_click = (questions(tab), tab.stored(:local, "clinic"))
    tab.click("Undo")

    press(tab, button(at, answer), how)
    expect (questions(tab), tab.stored(:local, "clinic")) == after_one_click
    tab.click("Undo")
    expect tab.is_disabled("Undo")
  }
}

test "Tab goes on from an answer to the next question" {
  tab = open_many_questions()
  before = questions(tab)
  tab.press_in(button(2, each(Answer.same, Answer.different)), "enter")
  tab.press("tab")
  expect tab.is_focused(button(2, :same))
  for key in ["tab", "enter"] { tab.press(key) }
  expect questions(tab) == before[..2] + before[4..]
}

test "a later click in the same place answers the next question" {
  tab = open_two_questions()
  press(tab, button(0, :different), :double_click)
  expect questions(tab) == [about_ben]
  wait(1s)
  tab.pointer_down()
  tab.pointer_up()
  expect questions(tab) == []
}
