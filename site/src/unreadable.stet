// Finds and discards the texts that were saved as the clinic, but couldn't be read.
import storage
import ./state { storage_key }

pub var texts = find_texts()
live other_tabs = storage.watch(storage_key, on.outside_change: @texts = find_texts())

// Such a text stays under the slot's key until the next save, when the slot moves it to
// "clinic.unread", or to "clinic.unread.2" and so on if that's taken.
fn keys() -> List<Text> {
  moved = Storage.keys(:local).filter(key => key.starts_with("{storage_key}.unread"))
  if text_in_place() is none { moved } else { moved + [storage_key] }
}

pub fn text_in_place() -> Text? {
  text = try Storage.get(:local, storage_key)
  if state.can_read(text) { none } else { text }
}

fn find_texts() -> List<Text> { keys().filter_map(key => Storage.get(:local, key)) }

// This goes by the text, since another tab's save may have moved it to another key.
pub fn discard(text: Str) {
  state.keep_unsaved_work_through(() => {
    for key in keys() {
      if Storage.get(:local, key) == text { _ = Storage.set(:local, key, none) }
    }
  })

  @texts = find_texts()
}
