// A saved clinic that can't be read.
import test_tabs { BrowserTab, css, open_blank_tab }
import ./pages { choose, go_to, table_column }

with test_tabs

const broken = `{"term": {"clinic": broken`
const download = "Download the unreadable clinic"
const discard = "Discard the unreadable clinic"

fn open_stored(text: Str) -> BrowserTab {
  tab = open_blank_tab()
  tab.store(:local, "clinic", text)
  tab.visit("/")
  tab
}

fn downloaded(tab: BrowserTab) -> List<Text> { tab.downloads().map(file => file.text()) }

test "an unreadable clinic can be downloaded until it's discarded" {
  tab = open_stored(broken)
  tab.click(css(".example button", text: "Download it"))
  expect downloaded(tab) == [broken]

  choose(tab, "Start an empty clinic")
  go_to(tab, "Students")
  tab.click("Add a student")
  tab.type("Full name", "Ana")
  tab.click("Save")
  tab.reload()
  choose(tab, download)
  expect downloaded(tab) == [broken, broken]

  choose(tab, discard)
  tab.click("Discard")
  tab.click("Clinic menu")
  expect not tab.is_visible(download) and not tab.is_visible(discard)
  expect tab.stored(:local, "clinic.unread") is none
  tab.reload()
  go_to(tab, "Students")
  expect table_column(tab, 1) == ["Ana"]
}
