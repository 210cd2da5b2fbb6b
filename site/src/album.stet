// The signs that someone has finished with, which are kept between visits.
import json { Json }
import ./alphabet { Word }
import ./night { Night, NightNumber }
import ./notation { Route, bent_along, route_of, sent_along }
import ./salvage { sound_entries }
import ./sign { Height, Sign }

// A sign that isn't lit is the best that its word can do, and was still over the budget. No count
// of tubes is saved, so that's always worked out afresh. Only a hand-bent sign has a `route`.
pub data Entry {
  night: NightNumber,
  word: Word,
  heights: List<Height>,
  is_lit: Bool,
  route: Route? = none,
  // A friend's route has its own field, so that a version of the game from before sharing can't
  // take it for the player's.
  sent_route: Route? = none,
} where heights.size == word.size

Entry is Json

pub fn Entry.sign(self) -> Sign {
  claim result.word == @word and result.heights == @heights

  // A sign is only called hand-bent if it has the very route that was saved with it.
  claim if result.is_by_hand { @is_lit and @route == route_of(result.tubes) }

  plain = Sign(@word, @heights)
  if @is_lit { bent_along(sent_along(plain, @sent_route), @route) } else { plain }
}

// The entry for this sign, with its route unless that's the bender's.
pub fn entry_of(night: NightNumber, sign: Sign, is_lit: Bool) -> Entry {
  claim result.night == night and result.word == sign.word and result.heights == sign.heights

  // Saving a sign never makes it hand-bent.
  claim if result.sign().is_by_hand { sign.is_by_hand }

  var entry = Entry { night, word: sign.word, heights: sign.heights, is_lit }
  if sign.is_by_hand {
    entry.route = route_of(sign.tubes)
  } else if sign.tubes != Sign(sign.word, sign.heights).tubes {
    entry.sent_route = route_of(sign.tubes)
  }

  entry
}

fn Entry.is_for(self, night: NightNumber, word: Str) -> Bool { @night == night and @word == word }

// The newest entry is last.
pub data Album { entries: List<Entry> = [] }

Album is Json

// `decode_saved` has Stet check that a later version can still read what this one saves.
pub fn read_album(text: Str) -> Album? {
  json.decode_saved<Album>(text) catch _ { Album { entries: try sound_entries(text, read_entry) } }
}

data WithoutRoute { night: NightNumber, word: Word, heights: List<Height>, is_lit: Bool }
  where heights.size == word.size

WithoutRoute is Json

// A route that can't be read doesn't take its sign with it.
fn read_entry(text: Str) -> Entry? {
  if json.try_decode<Entry>(text) is some(entry) { return entry }
  WithoutRoute { night, word, heights, is_lit } = try json.try_decode<WithoutRoute>(text)
  Entry { night, word, heights, is_lit }
}

pub fn Album.find(self, night: NightNumber, word: Str) -> Entry? {
  claim result == @entries.filter(entry => entry.night == night and entry.word == word).last()

  @entries.last_where(entry => entry.is_for(night, word))
}

// Where someone left off.
pub fn Album.latest_night(self) -> NightNumber { @entries.last()?.night else 1 }

// The lit signs, newest first. What's saved may have been written by hand, so a sign only counts if
// its night accepts it. Dealing a night takes a few milliseconds, so this stops once it has `most`.
pub fn Album.lit(self, most: Size) -> List<Entry> {
  spec earned = @entries.reversed().filter(entry => is_earned(entry))
  claim result == earned[..min(most, earned.size)]

  // No sign glows in the gallery with more tubes than the bender had that night.
  claim every entry in result { tubes_of(entry) <= Night(entry.night).budget() }

  newest_first = @entries.reversed()
  var found = List<Entry>()
  for seen, entry in newest_first {
    invariant found == newest_first[..seen].filter(it => is_earned(it)) and found.size <= most

    if found.size == most { break }
    if entry.is_lit and Night(entry.night).accepts(entry.sign()) { found.push(entry) }
  }

  found
}

// Keeps this sign in place of its word's earlier one, unless that one is better.
pub fn Album.keep(edit self, entry: Entry) {
  // A sign that's as good as any for its word takes their place, as the newest.
  claim if (old @entries).any(earlier => are_rivals(earlier, entry) and is_better(earlier, entry)) {
    identical(self, old self)
  } else {
    @entries == (old @entries).filter(earlier => not are_rivals(earlier, entry)) + [entry]
  }

  // Nothing that was kept is lost, except to a sign for the same word that's at least as good.
  claim every earlier in old @entries {
    @entries.has(earlier)
      or (@entries.has(entry)
        and are_rivals(entry, earlier)
        and tubes_of(entry) <= tubes_of(earlier))
  }

  // Nobody's new record is forgotten.
  claim @entries.has(entry)
    or any kept in @entries { are_rivals(kept, entry) and is_better(kept, entry) }

  // The bender's route never displaces one that was laid by hand, unless it saves a tube.
  claim every earlier in old @entries {
    if earlier.sign().is_by_hand and not entry.sign().is_by_hand {
      @entries.has(earlier) or tubes_of(entry) < tubes_of(earlier)
    }
  }

  if @entries.any(kept => kept.is_for(entry.night, entry.word) and not entry.replaces(kept)) {
    return
  }

  @entries.retain(kept => not kept.is_for(entry.night, entry.word))
  @entries.push(entry)
}

fn Entry.replaces(self, other: Entry) -> Bool {
  other.is_for(@night, @word) and rank(@sign()) <= rank(other.sign())
}

// The lower is the better.
fn rank(sign: Sign) -> (Int, Bool) { (sign.tubes.size, not sign.is_by_hand) }

// The claims use these, and not the code's own helpers, so that a slip in one of those shows.
spec fn are_rivals(one: Entry, other: Entry) -> Bool {
  one.night == other.night and one.word == other.word
}

spec fn tubes_of(entry: Entry) -> Int { entry.sign().tubes.size }

spec fn is_better(one: Entry, other: Entry) -> Bool {
  tubes_of(one) < tubes_of(other)
    or (tubes_of(one) == tubes_of(other) and one.sign().is_by_hand and not other.sign().is_by_hand)
}

spec fn is_earned(entry: Entry) -> Bool {
  entry.is_lit
    and if Night(entry.night) returns night {
      if entry.sign() returns sign { night.accepts(sign) }
    }
}
