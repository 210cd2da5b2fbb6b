// What's saved may have been edited by hand, or written by another version of the page.
import json { Json }

// Reads a saved list's entries one at a time, so that a damaged one doesn't take the others with
// it.
pub fn sound_entries<T: Json + Owned>(text: Str) -> List<T>? {
  saved = json.parse(text) catch _ { return none }
  items = try saved.at("entries").as_list()
  items.filter_map(item => json.try_decode<T>(item.json()))
}
