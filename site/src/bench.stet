// Tonight's order, and the signs that are being worked on for it.
import router
import ./address { link_in_address, link_to, night_in_address }
import ./arrival
import ./bender { Aid, hint_for }
import ./bending { Move }
import ./hand
import ./night { NightNumber }
import ./offer { Offer }
import ./saves
import ./show
import ./sign { Height, Sign }
import ./solo { phrases_for }
import ./wall

pub var aid = Aid.nothing

// The letters that are being dragged, and how the word hung before the first of them was.
var held = Set<Size>()
var before_drag = List<Height>()

// The page tests check these after every event.
tested claim if show.power is not :off { wall.night.accepts(wall.sign) and @aid is :nothing }
tested claim if show.power is not :off { wall.was_lit }
tested claim if show.power is :playing { show.phrases == phrases_for(wall.sign) }
tested claim if @aid is :hint(hint) { hint_for(wall.sign) == hint }
tested claim if @aid is :tracing(tube) { tube < wall.sign.tubes.size }

tested claim if hand.work is some(work) {
  work.sign.strokes == wall.sign.strokes and show.power is :off and @aid is :nothing
}

// The address always names the night, so that it can be reloaded or sent to a friend. A sign's link
// is taken out of it, so that it's only opened once.
task follow_address {
  restart on router.url

  (named, link) = (night_in_address(), link_in_address())
  if named is some(number) { open(number) }
  if named is none or link is not none { router.replace(link_to(wall.night.number)) }
  if link is some(sent) { arrival.open_link(sent, has_night: named is not none) }
}

// Another tab may light a sign too.
task follow_album {
  restart on saves.album

  wall.remember_album()

  // If it has bent this very sign another way, the breath is no longer in the glass.
  if show.power is :playing and show.phrases != phrases_for(wall.sign) { present() }
}

task present_first_sign { present() }

// If the page is left in the middle of a drag, its letters come to rest there.
task let_go_on_leaving {
  loop {
    await Window.wait_for(["pagehide"])
    let_all_go()
  }
}

fn open(number: NightNumber) {
  if number == wall.night.number { return }
  let_all_go()
  wall.turn_to_night(number)
  present()
}

// Puts a card's or a link's sign on the wall, in place of any work on its word.
pub fn put_up(offer: Offer) {
  // A link has already opened its night.
  if offer.source is :gallery and offer.night != wall.night.number {
    router.push(link_to(offer.night))
    open(offer.night)
  }

  if not choose_word(offer.sign.word) { return }
  wall.hang_offer(offer)
  wall.come_to_rest(is_lit: wall.was_lit)
  present()
}

// Returns false if the word isn't on tonight's list.
pub fn choose_word(word: Str) -> Bool {
  choose(wall.night.choices.find_where(choice => choice.word == word) else return false)
  true
}

pub fn choose(index: Size) {
  if index == wall.chosen { return }
  let_all_go()
  wall.turn_to_word(index)
  present()
}

// Shows the chosen sign with nothing pointed out. It's still on if it has been lit before.
fn present() {
  hand.put_down()
  @aid = :nothing
  if wall.was_lit and wall.night.accepts(wall.sign) { show.switch_on() } else { show.switch_off() }
}

fn may_light_or_bend(offered: Sign) -> Bool { hand.work is none and wall.night.accepts(offered) }

// The sign is saved first, so that leaving in the middle of the solo loses nothing.
pub fn light() {
  // Lighting saves to the album and ends its own sketch, and does nothing else to what's saved.
  claim never uses Storage.set except [saves.write_entry, saves.delete_sketch_at_these_heights]

  offered = wall.sign
  if not may_light_or_bend(offered) { return }
  @aid = :nothing
  wall.remember_lit(offered)
  saves.save_lit(wall.night.number, offered)
  show.play(offered)
}

// Returns false if the sign can't be bent, or already is being.
pub fn begin_bending() -> Bool {
  if not may_light_or_bend(wall.sign) { return false }
  let_all_go()
  point_out(:nothing)
  hand.begin(wall.night.number, wall.sign)
  true
}

pub fn leave_bending() { present() }

// The last run lights the sign.
pub fn bend(move: Move) {
  bent = hand.make(move) else return saves.save_heights_being_bent(wall.night.number, wall.sign)
  hand.put_down()
  if not may_light_or_bend(bent) { return }
  wall.hang_hand_bent(bent)
  saves.save_hand_bent(wall.night.number, bent)
  show.play(bent)
}

pub fn ask_for_hint() {
  if hint_for(wall.sign) is some(hint) { point_out(:hint(hint)) }
}

pub fn toggle_tracing(tube: Size) {
  if @aid == :tracing(tube) { present() } else { point_out(:tracing(tube)) }
}

fn point_out(wanted: Aid) {
  @aid = wanted
  show.switch_off()
}

pub fn slide(index: Size, height: Int) { hang(wall.sign.with_letter_at(index, height)) }

pub fn take_hold(index: Size) {
  if @held.is_empty() { @before_drag = wall.sign.heights }
  @held.add(index)
}

pub fn let_go(index: Size) {
  if @held.size == 1 and @held.has(index) { let_all_go() } else { @held.swap_remove(index) }
}

// Taking the rails away lets go too. A key can light the sign while its letter is still held.
fn let_all_go() {
  if not @held.is_empty() and wall.sign.heights != @before_drag {
    wall.come_to_rest(is_lit: show.power is not :off)
  }

  @held.clear()
}

// Unlike a slide back by hand, this mends the glass. If no letter ever moved, a solo plays on.
pub fn undo_drag(index: Size, height: Int) {
  slide(index, height)
  let_go(index)
  if wall.was_lit and show.power is :off { present() }
}

pub fn nudge(index: Size, notches: Int) { slide(index, wall.sign.heights[index] + notches) }

pub fn level() { hang(Sign.level(wall.sign.word)) }

// Moving a letter breaks the glass, so the light goes out.
fn hang(moved: Sign) {
  if hand.work is not none or moved.heights == wall.sign.heights { return }
  wall.move_letters(moved)

  // A drag may yet be undone, so it isn't saved until it's let go.
  if @held.is_empty() { wall.come_to_rest(is_lit: false) }
  show.switch_off()

  // A hint may take several nudges to follow, so it stays for as long as it's still the next step.
  if not (@aid is :hint(hint) and hint_for(moved) == hint) { @aid = :nothing }
  if wall.verdict is :hopeless {
    saves.save_crossed_off(
      wall.night.number,
      wall.sign,
      if @held.is_empty() { none } else { @before_drag },
    )
  }
}
