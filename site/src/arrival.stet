// Opens the night that the address names, and any link that a friend has sent.
import router
import widgets/toasts
import ./address { link_in_address, link_to, night_in_address }
import ./bench
import ./consent { may_replace_work }
import ./letters
import ./link { Link }
import ./offer { Offer }
import ./saves
import ./stage
import ./wall

// The address always names the night, so that it can be reloaded or sent to a friend. A sign's link
// is taken out of it, so that it's only opened once.
pub fn open_address() {
  (named, link) = (night_in_address(), link_in_address())
  if named is some(number) { bench.open_night(number) }
  if named is none or link is not none { router.replace(link_to(wall.night.number)) }
  if link is some(sent) { open_link(sent, has_night: named is not none) }
}

// The link's night is already open, if it names one.
action open_link(link: Link, has_night: Bool) {
  restart if running

  // Opening a link never changes the gallery. These three only save unfinished work.
  claim never uses Storage.set except [
    saves.write_sketch,
    saves.delete_sketch,
    saves.delete_bending_at_other_heights,
  ]

  // Nothing is saved unless the link's sign goes on the wall, or choosing its word ends a drag.
  claim never uses Storage.set except [bench.put_up, letters.let_all_go]

  sign = (if has_night { link.sign(wall.night) } else { none }) else {
    toasts.show("The link’s sign can’t be shown.", kind: :warning, duration: 0s)
    return
  }

  // Any question is asked over the work that it's about.
  _ = bench.choose_word(sign.word)
  stage.bring_into_sight()
  offer = Offer { source: :link, night: wall.night.number, sign }
  if await may_replace_work(offer) { bench.put_up(offer) }
}
