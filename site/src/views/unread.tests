// A saved clinic that can't be read.
import random
import test_tabs { BrowserTab, css, open_blank_tab, open_tab, role, wait }
import ./pages { choose, go_to, table_column }

with test_tabs

const broken = `{"term": {"clinic": broken`
const download = "Download the unreadable clinic"
const discard = "Discard the unreadable clinic"

fn open_stored(text: Str) -> BrowserTab {
  tab = open_blank_tab()
  tab.store(:local, "clinic", text)
  tab.visit("/")
  tab
}

fn downloaded(tab: BrowserTab) -> List<Text> { tab.downloads().map(file => file.text()) }

test "an unreadable clinic can be downloaded until it's discarded" {
  tab = open_stored(broken)
  tab.click(css(".example button", text: "Download it"))
  expect downloaded(tab) == [broken]

  choose(tab, "Start an empty clinic")
  go_to(tab, "Students")
  tab.click("Add a student")
  tab.type("Full name", "Ana")
  tab.click("Save")
  tab.reload()
  choose(tab, download)
  expect downloaded(tab) == [broken, broken]

  choose(tab, discard)
  tab.click("Discard")
  tab.click("Clinic menu")
  expect not tab.is_visible(download) and not tab.is_visible(discard)
  expect tab.stored(:local, "clinic.unread") is none
  tab.reload()
  go_to(tab, "Students")
  expect table_column(tab, 1) == ["Ana"]
}

fn menu_items(tab: BrowserTab, verb: Str) -> List<Text> {
  tab.click("Clinic menu")
  items =
    tab.texts(role(:menuitem)).filter(it => it.starts_with(verb) and it.contains("unreadable"))
  tab.press("escape")
  items
}

fn download_each(tab: BrowserTab) -> List<Text> {
  already = tab.downloads().size
  for item in menu_items(tab, "Download") { choose(tab, item) }
  wait(2s)
  downloaded(tab)[already..]
}

fn is_anywhere_in_storage(tab: BrowserTab, text: Str) -> Bool {
  tab.stored_keys(:local).any(key => tab.stored(:local, key) == text)
}

const damaged: List<Text> = [broken, "", " \u{feff}Olé\r\n\u{0}😀 ", `{"term": 7}`, "[]"]

// Storage may be damaged more than once, and either of two tabs may act next.
test "the menu gives just the texts that were unreadable and haven't been discarded" {
  set_time_limit(240s)
  var rng = random.new(each(0..4))
  var to_come = copy damaged
  rng.shuffle(edit to_come)
  var kept: List<Text> = [to_come.remove(0)]
  tabs = [open_stored(kept[0]), open_tab("/")]
  expect download_each(tabs[0]) == kept

  for _ in 0..8 {
    tab = tabs[rng.below(2)]
    match rng.below(5) {
      0 => tab.reload()
      1 | 2 => {
        // A change is saved first, since the page can't help what's overwritten from outside.
        tab.click("Pin Avocet")
        if rng.chance(0.7) and to_come.pop() is some(text) {
          tab.store(:local, "clinic", text)
          kept.push(text)
        }
      }
      else => {
        if kept.is_empty() { continue }
        at = rng.below(kept.size)
        text = download_each(tab)[at]
        choose(tab, menu_items(tab, "Discard")[at])
        is_sure = rng.chance(0.6)
        tab.click(if is_sure { "Discard" } else { "Cancel" })
        if is_sure { kept.retain(other => other != text) }
      }
    }

    expect download_each(tabs[rng.below(2)]).sorted() == kept.sorted()
    expect damaged.filter(text => is_anywhere_in_storage(tab, text)).sorted() == kept.sorted()
  }
}

test "with no unreadable clinic, the menu doesn't mention one" {
  tab = open_tab("/")
  if each(false, true) { tab.click("Pin Avocet") }
  expect menu_items(tab, "") == []
}

test "one that's discarded before any change takes its notice with it, and doesn't come back" {
  tab = open_stored(broken)
  expect tab.is_visible("Download it")
  choose(tab, discard)
  tab.click("Discard")
  expect not tab.is_visible("Download it")
  tab.click("Pin Avocet")
  expect not is_anywhere_in_storage(tab, broken) and menu_items(tab, "") == []
}

test "the notice gives the text that it's about, and not an earlier one" {
  tab = open_stored("earlier")
  tab.click("Pin Avocet")
  tab.store(:local, "clinic", broken)
  tab.click("Download it")
  expect downloaded(tab) == [broken] and download_each(tab) == ["earlier", broken]
}

test "a discard keeps the work that another tab saved while the question was showing" {
  tab = open_stored(broken)
  choose(tab, discard)
  open_tab("/").click("Pin Avocet")
  tab.click("Discard")
  tab.reload()
  expect tab.attribute("Pin Avocet", "aria-pressed") == "true"
  expect not is_anywhere_in_storage(tab, broken)
}

test "one that there's no room to move is still offered, and discarding it loses no other work" {
  tab = open_stored(broken)
  tab.set_storage_full(true)
  tab.click("Pin Avocet")
  expect tab.attribute("Pin Avocet", "aria-pressed") == "true"
  expect download_each(tab) == [broken]

  choose(tab, discard)
  tab.set_storage_full(false)
  tab.click("Discard")
  expect tab.attribute("Pin Avocet", "aria-pressed") == "true"
  tab.reload()
  expect tab.attribute("Pin Avocet", "aria-pressed") == "true"
  expect not is_anywhere_in_storage(tab, broken)
}
