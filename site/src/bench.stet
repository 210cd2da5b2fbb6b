// Choosing a sign, lighting it and bending it, each of which takes several parts of the page.
import router
import ./address { link_to }
import ./bending { Move }
import ./display
import ./hand
import ./letters
import ./night { NightNumber }
import ./offer { Offer }
import ./saves
import ./show
import ./sign { Sign }
import ./wall

pub fn open_night(number: NightNumber) {
  if number == wall.night.number { return }
  letters.let_all_go()
  wall.turn_to_night(number)
  display.present()
}

// Puts a card's or a link's sign on the wall, in place of any work on its word.
pub fn put_up(offer: Offer) {
  // A link has already opened its night.
  if offer.source is :gallery and offer.night != wall.night.number {
    router.push(link_to(offer.night))
    open_night(offer.night)
  }

  if not choose_word(offer.sign.word) { return }
  wall.hang_offer(offer)
  wall.come_to_rest(is_lit: wall.was_lit)
  display.present()
}

// Returns false if the word isn't on tonight's list.
pub fn choose_word(word: Str) -> Bool {
  choose(wall.night.choices.find_where(choice => choice.word == word) else return false)
  true
}

pub fn choose(index: Size) {
  if index == wall.chosen { return }
  letters.let_all_go()
  wall.turn_to_word(index)
  display.present()
}

fn may_light_or_bend(offered: Sign) -> Bool { hand.work is none and wall.night.accepts(offered) }

// The sign is saved first, so that leaving in the middle of the solo loses nothing.
pub fn light() {
  // Lighting saves to the album and ends its own sketch, and does nothing else to what's saved.
  claim never uses Storage.set except [saves.write_entry, saves.delete_sketch_at_these_heights]

  offered = wall.sign
  if not may_light_or_bend(offered) { return }
  display.clear_aid()
  wall.remember_lit(offered)
  saves.save_lit(wall.night.number, offered)
  show.play(offered)
}

// Returns false if the sign can't be bent, or already is being.
pub fn begin_bending() -> Bool {
  if not may_light_or_bend(wall.sign) { return false }
  letters.let_all_go()
  display.point_out(:nothing)
  hand.begin(wall.night.number, wall.sign)
  true
}

pub fn leave_bending() { display.present() }

// The last run lights the sign.
pub fn bend(move: Move) {
  bent = hand.make(move) else return saves.save_heights_being_bent(wall.night.number, wall.sign)
  hand.put_down()
  if not may_light_or_bend(bent) { return }
  wall.hang_hand_bent(bent)
  saves.save_hand_bent(wall.night.number, bent)
  show.play(bent)
}
