// What the page does while a near match is unanswered.
import test_tabs { css }
import ../rules/clinic { Clinic, StudentId }
import ../rules/fixtures { clinic_of, matter, pair_of, student, supervisor, team_of, term_of }
import ../rules/names { Name }
import ./pages { cases_of, open_with, run_planner }

with test_tabs

const cy = StudentId(2)
const tie = Name("Wal-Mart Stores, Inc.")

// Cy and Di have the fewest hours, and so has Ruth, so they would be the first choice for Avocet.
fn two_pairs() -> Clinic {
  students = [student("Ana"), student("Ben"), student("Cy"), student("Di", speaks: ["Spanish"])]
  cases = [
    matter("Wren", hours: 50, pinned: [0, 1], pinned_supervisor: 1),
    matter("Kite", pinned: [2, 3], pinned_supervisor: 0),
    matter("Avocet", parties: ["Walmart"]),
  ]

  Clinic {
    ..clinic_of(students, [supervisor("Ruth"), supervisor("Sam")], cases),
    pinned_pairs: [pair_of(0, 1), pair_of(2, 3)],
  }
}

test "the planner passes over a pair whose near match is unanswered" {
  var records = two_pairs()
  records.students[cy].employers = [tie]
  tab = open_with(term_of(records, [team_of(0, 1, under: 1), team_of(2, 3)]))
  run_planner(tab)
  expect cases_of(tab, "Ana & Ben") == ["Wren", "Avocet"]
}

test "a pair whose near match is unanswered isn't offered the case" {
  var records = two_pairs()
  records.students[cy].employers = [tie]
  tab = open_with(term_of(records, [team_of(0, 1, under: 1), team_of(2, 3)]))
  tab.click("Avocet")
  expect tab.count(css(".verdicts button")) == 1 and tab.is_visible("Give and pin to Ana & Ben")
}
