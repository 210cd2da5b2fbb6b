// The signs that someone has finished with, which are kept between visits.
import json { Json }
import ./alphabet { Word }
import ./night { Night, NightNumber }
import ./salvage { sound_entries }
import ./sign { Height, Sign }

// A sign that isn't lit is the best that its word can do, and was still over the budget. Only the
// heights are saved, so a count of tubes is always worked out afresh.
pub data Entry { night: NightNumber, word: Word, heights: List<Height>, is_lit: Bool }
  where heights.size == word.size

Entry is Json

pub fn Entry.sign(self) -> Sign {
  claim result.word == @word and result.heights == @heights

  Sign(@word, @heights)
}

pub fn Entry.is_for(self, night: NightNumber, word: Str) -> Bool {
  @night == night and @word == word
}

// The fewest tubes that any of this work takes, if that's fewer than the entry's sign does.
pub fn Entry.beaten_by(self, work: [Sign]) -> Int? {
  claim (result is none) == every sign in work { sign.tubes.size >= tubes_of(self) }
  claim if result is some(count) {
    work.any(sign => sign.tubes.size == count) and work.all(sign => sign.tubes.size >= count)
  }

  best = try work.min_by(sign => sign.tubes.size)
  if best.tubes.size < @sign().tubes.size { best.tubes.size } else { none }
}

// The newest entry is last.
pub data Album { entries: List<Entry> = [] }

Album is Json

// `decode_saved` has Stet check that a later version can still read what this one saves.
pub fn read_album(text: Str) -> Album? {
  json.decode_saved<Album>(text) catch _ { Album { entries: try sound_entries<Entry>(text) } }
}

pub fn Album.find(self, night: NightNumber, word: Str) -> Entry? {
  claim result == @entries.filter(entry => entry.night == night and entry.word == word).last()

  @entries.last_where(entry => entry.is_for(night, word))
}

// Where someone left off.
pub fn Album.latest_night(self) -> NightNumber { @entries.last()?.night else 1 }

// The lit signs, newest first. What's saved may have been written by hand, so a sign only counts if
// its night accepts it. Dealing a night takes a few milliseconds, so this stops once it has `most`.
pub fn Album.lit(self, most: Size) -> List<Entry> {
  spec earned = @entries.reversed().filter(entry => is_earned(entry))
  claim result == earned[..min(most, earned.size)]

  // No sign glows in the gallery with more tubes than the bender had that night.
  claim every entry in result { tubes_of(entry) <= Night(entry.night).budget() }

  newest_first = @entries.reversed()
  var found = List<Entry>()
  for seen, entry in newest_first {
    invariant found == newest_first[..seen].filter(it => is_earned(it)) and found.size <= most

    if found.size == most { break }
    if entry.is_lit and Night(entry.night).accepts(entry.sign()) { found.push(entry) }
  }

  found
}

// Keeps this sign in place of its word's earlier one, unless that took fewer tubes.
pub fn Album.keep(edit self, entry: Entry) {
  // A sign that's as good as any for its word takes their place, as the newest.
  claim if (old @entries).any(
    earlier => are_rivals(earlier, entry) and tubes_of(earlier) < tubes_of(entry)
  ) {
    identical(self, old self)
  } else {
    @entries == (old @entries).filter(earlier => not are_rivals(earlier, entry)) + [entry]
  }

  // Nothing that was kept is lost, except to a sign for the same word that's at least as good.
  claim every earlier in old @entries {
    @entries.has(earlier)
      or (@entries.has(entry)
        and are_rivals(entry, earlier)
        and tubes_of(entry) <= tubes_of(earlier))
  }

  // Nobody's new record is forgotten.
  claim @entries.has(entry)
    or any kept in @entries { are_rivals(kept, entry) and tubes_of(kept) < tubes_of(entry) }

  if @entries.any(kept => kept.is_for(entry.night, entry.word) and not entry.replaces(kept)) {
    return
  }

  @entries.retain(kept => not kept.is_for(entry.night, entry.word))
  @entries.push(entry)
}

fn Entry.replaces(self, other: Entry) -> Bool {
  other.is_for(@night, @word) and @sign().tubes.size <= other.sign().tubes.size
}

// The claims use these, and not the code's own helpers, so that a slip in one of those shows.
spec fn are_rivals(one: Entry, other: Entry) -> Bool {
  one.night == other.night and one.word == other.word
}

spec fn tubes_of(entry: Entry) -> Int { entry.sign().tubes.size }

spec fn is_earned(entry: Entry) -> Bool {
  entry.is_lit
    and if Night(entry.night) returns night {
      if entry.sign() returns sign { night.accepts(sign) }
    }
}
