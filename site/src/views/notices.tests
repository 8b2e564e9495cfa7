import test_tabs { wait }
import ../rules/fixtures { march }
import ./pages { go_to, notices, open_with, small_term }

with test_tabs

test "the notices about an edit go after ten seconds" {
  tab = open_with(small_term().choosing(CaseId(0), march(2), SupervisorId(0)))
  go_to(tab, "Supervisors")
  tab.click("Remove Ruth")
  tab.click("Remove")
  wait(8s)
  expect notices(tab) == [
    "That change reopened Wren and Kite.",
    "Your choice of who attends Wren's hearing on Mar 2 has ended.",
  ]

  wait(4s)
  expect notices(tab) == []
}
