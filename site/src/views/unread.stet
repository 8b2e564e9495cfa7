// The menu's items for a clinic that couldn't be read. Someone may be able to repair it.
import browser
import widgets/dialog
import widgets/menus { MenuItem }
import ../unreadable

pub fn download_unread(text: Str) { Files.download(File([text], "unreadable-clinic.txt")) }

pub view UnreadItems() {
  for at, text in unreadable.texts key at {
    name = if unreadable.texts.size == 1 {
      "the unreadable clinic"
    } else {
      "unreadable clinic {at + 1}"
    }

    <MenuItem on.click={download_unread(text)}>"Download {name}"</MenuItem>
    <MenuItem on.click={ask_to_discard(text, name)}>"Discard {name}"</MenuItem>
  }
}

action ask_to_discard(text: Text, name: Text) {
  skip if running

  is_sure = await dialog.confirm(
    "Discard {name}?",
    detail: "This can't be undone. Download it first if someone might repair it.",
    accept: "Discard",
    is_destructive: true,
  )
  if is_sure { unreadable.discard(text) }
}
