import test_tabs { css, open_tab }
import ./pages { cases_of, figures, open_cases, open_with, small_term }

with test_tabs

test "the board shows each pair's cases, hours and supervisors" {
  tab = open_with(small_term())
  expect figures(tab) == ["3 of 4", "4 of 5", "40–50", "4 of 5"]
  expect cases_of(tab, "Ana & Ben") == ["Wren", "Lark"] and cases_of(tab, "Cy & Di") == ["Kite"]
  expect tab.texts(css(".pair .total")) == ["50 h", "40 h"]
  expect tab.texts(css(".supervised")) == ["Ruth", "Sam", "Ruth"]
  expect tab.texts(css(".needs"))
    == ["30 h · Spanish · Mar 2 · Mar 16", "20 h · Mar 16", "40 h · Mar 4"]
  expect tab.texts(css(".unpaired")) == ["Without a partner: Ed"]
  expect tab.texts(css(".supervisor .total")) == ["70 h", "20 h"]
  expect tab.texts(css(".supervisor small")) == ["Wren, Kite", "Lark"]
  expect open_cases(tab) == ["Tern"]
  expect tab.texts(css(".open-case p")) == ["No student speaks Thai."]
}

test "the pairs' bars are drawn to one scale" {
  tab = open_with(small_term())
  (tip, width) = each(("Wren, 30 h", "60%"), ("Lark, 20 h", "40%"), ("Kite, 40 h", "80%"))
  expect tab.attribute(css(".pair [data-tip='{tip}']"), "style") is some(style)
    and style.contains(width)
}

test "a first visit shows an example, in which a conflict would come through a partner" {
  tab = open_tab("/")
  expect open_cases(tab) == ["Heron", "Osprey"]
  expect tab.texts(css(".open-case p")) == [
    "Everyone who speaks Vietnamese is ruled out. Chloe Tran's pinned partner, Dev Raman, is conflicted.",
    "Nothing is in its way. Run the planner to give it a team.",
  ]
}
