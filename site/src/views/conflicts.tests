import test_tabs { css }
import ../rules/fixtures { clinic_of, matter, student, supervisor, team_of, term_of }
import ./pages { go_to, open_with, run_planner, small_term }

with test_tabs

test "a conflict is followed through a partner to a shared supervisor, until a rerun stops it" {
  tab = open_with(small_term())
  expect tab.texts(css(".conflict-alert p")) == ["1 conflict needs an ethical screen."]
  tab.click("Review conflicts")
  expect tab.texts(css(".stop strong")) == ["ACME Inc.", "Ana", "Ben", "Ruth", "Kite"]
  expect tab.texts(css(".advice"))
    == ["Needs an ethical screen: Ana works on Wren with Ruth, who mustn't discuss Kite there."]

  go_to(tab, "Teams")
  run_planner(tab)
  expect tab.count(css(".conflict-alert")) == 0
  go_to(tab, "Conflicts")
  expect tab.texts(css(".stop strong, .wall")) == ["ACME Inc.", "Ana", "Ben", "Stops here", "Kite"]
}

test "a supervisor's conflict is followed through a pair that they supervise" {
  supervisors = [supervisor("Ruth"), supervisor("Sam", worked: ["Bolt"])]
  cases = [matter("Wren", parties: ["Dell", "Bolt"]), matter("Lark"), matter("Kite")]
  records = clinic_of([student("Ana"), student("Ben")], supervisors, cases)
  tab = open_with(term_of(records, [team_of(0, 1), team_of(0, 1, under: 1), team_of(0, 1)]))
  go_to(tab, "Conflicts")
  expect tab.texts(css(".stop strong")) == ["Bolt", "Sam", "Ana & Ben", "Wren"]
  expect tab.texts(css(".advice")) == [
    "Needs an ethical screen: Sam works on Lark with Ana & Ben, who mustn't discuss Wren there.",
  ]
}
