// That an answer goes to the question that she was on, and to no other.
import test_tabs { BrowserTab, css }
import ../rules/fixtures { clinic_of, matter, student, supervisor, term_of }
import ./pages { Press, cases_of, go_to, open_cases, open_with, press, run_planner, table_column }

with test_tabs

table Answer | label: Str {
  same       | "They're the same"
  different  | "They're different"
}

// The first question is 0.
fn button(question: Int, answer: Answer) -> Text {
  css(".doubt:nth-of-type({question + 1}) button", text: answer.label)
}

fn questions(tab: BrowserTab) -> List<Text> { tab.texts(css(".doubt p")) }

const about_ana = "Ana has a tie to Acme Foods, and Acme is a party in Wren."
const about_ben = "Ben has a tie to Meridian Bank, N.A., and Meridian Bank is a party in Kite."

fn open_two_questions() -> BrowserTab {
  students = [
    student("Ana", worked: ["Acme Foods"]),
    student("Ben", worked: ["Meridian Bank, N.A."]),
  ]
  cases = [matter("Wren", parties: ["Acme"]), matter("Kite", parties: ["Meridian Bank"])]
  tab = open_with(term_of(clinic_of(students, [supervisor("Ruth")], cases), []))
  go_to(tab, "Conflicts")
  expect questions(tab) == [about_ana, about_ben]
  tab
}

test "saying twice that Ana's names are different leaves Ben's question, which can then be answered" {
  set_time_limit(120s)
  tab = open_two_questions()
  press(tab, button(0, :different), each(Press.double_click, Press.enter_twice, Press.enter_held))
  expect questions(tab) == [about_ben]
  go_to(tab, "Teams")
  run_planner(tab)
  expect cases_of(tab, "Ana & Ben") == ["Wren"] and open_cases(tab) == ["Kite"]

  tab.click("Hide")
  go_to(tab, "Conflicts")
  tab.click("They're different")
  go_to(tab, "Teams")
  run_planner(tab)
  expect cases_of(tab, "Ana & Ben") == ["Wren", "Kite"]
}

test "a double click on They're the same gives only Ana a tie, and one Undo takes it back" {
  tab = open_two_questions()
  press(tab, button(0, :same), :double_click)
  expect questions(tab) == [about_ben]
  go_to(tab, "Students")
  expect table_column(tab, 2) == ["Acme Foods · Acme", "Meridian Bank, N.A."]
  tab.click("Undo")
  go_to(tab, "Conflicts")
  expect questions(tab) == [about_ana, about_ben]
}
