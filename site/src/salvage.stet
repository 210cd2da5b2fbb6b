// What's saved may have been edited by hand, or written by another version of the page.
import json { Json }

data Unread { entries: List<json.RawJson> }

Unread is Json

// Reads a saved list's entries one at a time, so that a damaged one doesn't take the others with
// it.
pub fn sound_entries<T: Owned>(text: Str, read_entry: fn(Str) -> T?) -> List<T>? {
  saved = try json.try_decode<Unread>(text)
  saved.entries.filter_map(entry => read_entry(entry.text()))
}
