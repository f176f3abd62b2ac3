// Saved cities that couldn't be read. Any of them may be a coordinator's only copy.
import storage
import ./stored { contents_of, storage_key }

// Before the slot saves over such a text, it copies it to this key, or else to the same with ".2",
// ".3" and so on.
const first_key = "{storage_key}.unread"

// The latest text that a change has set aside.
pub var set_aside: Text? = last_set_aside()

live other_tabs = storage.watch(first_key, on.outside_change: @set_aside = last_set_aside())

// The text that's stored in the city's place, if it can't be read.
pub fn in_place() -> Text? {
  if contents_of(stored.read_text()) is :unreadable(text) { text } else { none }
}

// `before` is what `in_place` gave before the save. The slot doesn't copy a text that it has set
// aside once already, so one that has come back is copied here, to keep the latest last.
pub fn after_save(before: Text?) {
  if before is some(text) and in_place() is none and last_set_aside() != text {
    _ = Storage.set(:local, key_for(last_number() + 1), text)
  }

  @set_aside = last_set_aside()
}

// A tab that was frozen may still be warning of a text that another has set aside.
pub fn latest() -> Text? { in_place() else try last_set_aside() }

fn last_set_aside() -> Text? { Storage.get(:local, key_for(last_number())) }

fn last_number() -> Int {
  Storage.keys(:local).filter_map(key => (try key.strip_prefix("{first_key}.")).to_int()).max()
    else 1
}

fn key_for(number: Int) -> Text {
  if number == 1 { first_key } else { "{first_key}.{number}" }
}
