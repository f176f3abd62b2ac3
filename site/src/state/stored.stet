// What the browser's storage holds in the city's place.
import json
import ../rules/workbook { Workbook }

pub const storage_key = "runaround"

pub type Contents = nothing | book(Workbook) | unreadable(Text)

pub fn read_text() -> Text? { Storage.get(:local, storage_key) }

pub fn contents_of(stored: Text?) -> Contents {
  text = stored else return :nothing
  if json.try_decode<Workbook>(text) is some(book) { :book(book) } else { :unreadable(text) }
}
