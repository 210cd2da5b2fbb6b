// The player's saved work. No other file changes it.
//
// Storage that's full still lets work be deleted. So each `save_` function here only deletes work
// once what replaces it has been saved, and its callers have nothing to check.
import storage
import widgets/toasts
import ./album { Album, entry_of, read_album }
import ./alphabet { Word }
import ./bending { Bending }
import ./night { NightNumber }
import ./notation { replay, route_so_far }
import ./sign { Height, Sign }
import ./sketchbook { Sketch, Sketchbook, read_sketchbook }

// Each word's best sign that was lit, or that showed the word to be hopeless.
live album_slot = storage.slot("album", Album {}, from_text: read_album)

// The heights at which each unfinished word was left.
live sketches = storage.slot("sketches", Sketchbook {}, from_text: read_sketchbook)

// The runs that have been laid so far. They have a slot of their own, since lighting a sign ends
// its sketch and keeps its bending.
live bendings = storage.slot("bendings", Sketchbook {}, from_text: read_sketchbook)

pub live album = @album_slot.value
pub live is_album_unreadable = @album_slot.is_unreadable

// A word opens with its unfinished work if it has any, and otherwise with its best sign.
pub fn opening_sign(night: NightNumber, word: Word) -> Sign {
  if @sketches.value.find(night, word) is some(sketch) { return sketch.sign() }
  if @bendings.value.find(night, word) is some(sketch) { return sketch.sign() }
  @album.find(night, word)?.sign() else Sign.level(word)
}

// The bending that was left unfinished on this very sign.
pub fn unfinished_bending(night: NightNumber, sign: Sign) -> Bending? {
  sketch = try newest_bending(night, sign.word)
  bending = try replay(sign, try sketch.route)
  if sketch.heights == sign.heights and not bending.bare.is_empty() { bending } else { none }
}

// The signs that would be lost if this word's work were replaced. Another tab, or a failed save,
// can leave one sign in the sketches and another on the bench.
pub fn work_at_stake(night: NightNumber, word: Str, on_bench: Sign?) -> List<Sign> {
  @sketches.read_again()
  var work = List<Sign>()
  if on_bench is some(draft) { work.push(draft) }
  if @sketches.value.find(night, word) is some(sketch) { work.push(sketch.sign()) }

  // A sign that's in the gallery is safe there, though any unfinished bending of it isn't.
  if @album.find(night, word) is some(kept) and kept.is_lit {
    work.retain(it => it.heights != kept.heights)
  }

  if newest_bending(night, word) is some(sketch) { work.push(sketch.sign()) }
  work
}

// This looks in storage again, since another tab may have been bending.
fn newest_bending(night: NightNumber, word: Str) -> Sketch? {
  @bendings.read_again()
  @bendings.value.find(night, word)
}

// The letters have come to rest, and this sign replaces any work on its word. If it's one that has
// been lit, the word is finished with, and the next visit opens it with its best sign.
pub fn save_at_rest(night: NightNumber, sign: Sign, is_lit: Bool) {
  if is_lit and is_album_saved() {
    delete_sketch(night, sign.word)
  } else {
    write_sketch(night, sign)
  }

  if are_sketches_saved() { delete_bending_at_other_heights(night, sign) }
}

// Lighting changes no work, so it only ends a sketch of this very sign. Another tab may have hung
// the word some other way.
pub fn save_lit(night: NightNumber, sign: Sign) {
  add_to_gallery(night, sign)
  if is_album_saved() { delete_sketch_at_these_heights(night, sign) }
}

// The last run has been laid. Unlike lighting, that's work on the word, so like each run before it,
// it replaces any heights that another tab has saved.
pub fn save_hand_bent(night: NightNumber, sign: Sign) {
  add_to_gallery(night, sign)
  if not is_album_saved() { return }
  delete_sketch(night, sign.word)
  delete_finished_bending(night, sign.word)
}

// The sign is its word's best, and is still over the budget. If a drag has found it, `dragged_from`
// has the heights that the drag began at.
pub fn save_crossed_off(night: NightNumber, sign: Sign, dragged_from: List<Height>?) {
  // A word with no sketch opens as it is in the album, where the drag may not leave it.
  if dragged_from is some(heights) {
    sketch = Sketch { night, word: sign.word, heights }
    @sketches.change(it => if it.find(sketch.night, sketch.word) is none { it.keep(sketch) })
  }

  write_entry(night, sign, is_lit: false)
}

// The runs so far replace any bending of this word. Bare glass leaves none.
pub fn save_bending(night: NightNumber, bending: Bending) {
  (word, route) = (bending.sign.word, route_so_far(bending))
  if route.is_empty() {
    @bendings.change(it => it.discard(night, word))
  } else {
    sketch = Sketch { night, word, heights: bending.sign.heights, route }
    @bendings.change(it => it.keep(sketch))
  }
}

// Has the word open with the sign that's being bent, even if another tab has hung it some other
// way.
pub fn save_heights_being_bent(night: NightNumber, sign: Sign) {
  if are_bendings_saved() { write_sketch(night, sign) }
}

fn add_to_gallery(night: NightNumber, sign: Sign) {
  had_failed = @album_slot.has_failed
  write_entry(night, sign, is_lit: true)

  // Stet's own notice only comes with the first failure, and may have been dismissed since.
  if had_failed and @album_slot.has_failed {
    toasts.show("This sign couldn’t be saved on this device.", kind: :warning)
  }
}

// The claims in app.stet, bench.stet and arrival.stet say when the steps below may be taken.

fn is_album_saved() -> Bool { not @album_slot.has_failed }
fn are_sketches_saved() -> Bool { not @sketches.has_failed }
fn are_bendings_saved() -> Bool { not @bendings.has_failed }

fn write_entry(night: NightNumber, sign: Sign, is_lit: Bool) {
  entry = entry_of(night, sign, is_lit)
  @album_slot.change(it => it.keep(entry))
}

fn write_sketch(night: NightNumber, sign: Sign) {
  sketch = Sketch { night, word: sign.word, heights: sign.heights }
  @sketches.change(it => it.keep(sketch))
}

fn delete_sketch(night: NightNumber, word: Str) { @sketches.change(it => it.discard(night, word)) }

fn delete_sketch_at_these_heights(night: NightNumber, sign: Sign) {
  @sketches.change(it => it.finish(night, sign.word, sign.heights))
}

fn delete_finished_bending(night: NightNumber, word: Str) {
  @bendings.change(it => it.discard(night, word))
}

fn delete_bending_at_other_heights(night: NightNumber, sign: Sign) {
  if newest_bending(night, sign.word) is some(sketch) and sketch.heights != sign.heights {
    @bendings.change(it => it.discard(night, sign.word))
  }
}
