import test_tabs { css }
import ./pages { cases_of, open_with, small_term }

with test_tabs

test "the sheet says what stops each pair, and offers the case to none of those" {
  tab = open_with(small_term())
  tab.click("Kite")
  expect tab.texts(css(".standing strong")) == ["Cy & Di, under Ruth"]
  expect tab.texts(css(".facts dd")) == ["ACME Inc.", "–", "Mar 4, 2027", "40", "–"]
  expect tab.texts(css(".verdicts small")) == ["Ana is conflicted, which rules out Ben too."]
  expect tab.count(css(".verdicts button")) == 0

  tab.press("escape")
  tab.click("Tern")
  expect tab.texts(css(".standing p")) == ["No student speaks Thai."]
  expect tab.texts(css(".verdicts small"))
    == ["Neither speaks Thai.", "Neither speaks Thai.", "Both have exams on Mar 9."]
}

test "a case that's given to another pair is pinned there, and keeps its supervisor" {
  tab = open_with(small_term())
  tab.click("Lark")
  tab.click("Give and pin to Cy & Di")
  expect tab.texts(css(".standing strong")) == ["Cy & Di, under Sam"]
  expect tab.texts(css(".verdicts div > span")) == ["Ana & Ben · 30 h", "Cy & Di · 60 h"]
  expect tab.texts(css(".verdicts small"))
    == ["The case is pinned to Cy.", "The case is pinned to Di."]
  tab.click("Close")
  expect cases_of(tab, "Cy & Di") == ["Lark", "Kite"] and cases_of(tab, "Ana & Ben") == ["Wren"]
}

test "an open case can be edited and given out from its sheet, to the least busy supervisor" {
  tab = open_with(small_term())
  tab.click("Tern")
  tab.click("Edit")
  tab.click(css(".chip-remove"))
  tab.click("Save")
  tab.click("Give and pin to Ana & Ben")
  expect tab.texts(css(".standing strong")) == ["Ana & Ben, under Sam"]
}
