// What tests put in storage, and read from it. A save is written by hand, and not by the page's
// encoder, so that a change to the saved form shows, and so that it can be damaged.
import test_tabs { BrowserTab }

pub fn sketch_text(night: Int, word: Str, heights: [Int]) -> Text {
  "\{{sign_fields(night, word, heights)}}"
}

// `more` has any further fields, each after a comma.
pub fn entry_text(
  night: Int,
  word: Str,
  heights: [Int],
  is_lit: Bool = true,
  more: Str = "",
) -> Text {
  "\{{sign_fields(night, word, heights)},\"is_lit\":{is_lit}{more}}"
}

fn sign_fields(night: Int, word: Str, heights: [Int]) -> Text {
  "\"night\":{night},\"word\":\"{word}\",\"heights\":{heights}"
}

// The album and the sketches are both a list of entries.
pub fn save_text(entries: [Text]) -> Text { `{"entries":[` + entries.join(",") + "]}" }

pub fn store_album(tab: BrowserTab, entries: [Text]) {
  tab.store(:local, "album", save_text(entries))
}

pub fn store_sketches(tab: BrowserTab, sketches: [Text], is_heard: Bool = true) {
  tab.store(:local, "sketches", save_text(sketches), is_heard: is_heard)
}

pub fn all_saved(tab: BrowserTab) -> List<Text?> {
  ["album", "sketches", "bendings"].map(key => tab.stored(:local, key))
}
