// Opens the link that a friend has sent.
import widgets/toasts
import ./bench
import ./consent { may_replace_work }
import ./link { Link }
import ./offer { Offer }
import ./saves
import ./stage
import ./wall

// The link's night is already open, if it names one.
pub action open_link(link: Link, has_night: Bool) {
  restart if running

  // Opening a link never changes the gallery. These three only save unfinished work.
  claim never uses Storage.set except [
    saves.write_sketch,
    saves.delete_sketch,
    saves.delete_bending_at_other_heights,
  ]

  // Nothing is saved unless the link's sign goes on the wall, or choosing its word ends a drag.
  claim never uses Storage.set except [bench.put_up, bench.let_all_go]

  sign = (if has_night { link.sign(wall.night) } else { none }) else {
    toasts.show("The link’s sign can’t be shown.", kind: :warning, duration: 0s)
    return
  }

  // Any question is asked over the work that it's about.
  _ = bench.choose_word(sign.word)
  stage.bring_into_sight()
  offer = Offer { source: :link, night: wall.night.number, sign }
  if await may_replace_work(offer) { bench.put_up(offer) }
}
