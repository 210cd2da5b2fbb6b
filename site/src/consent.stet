// Asks before a sign from a card or a link replaces better work.
import widgets/dialog
import ./offer { Offer }
import ./saves
import ./verdict { tubes }
import ./wall

pub fn may_replace_work(offer: Offer) -> Bool {
  // Another tab may change the work while the question is open, and then it's asked again.
  var agreed: Int? = none
  while better_work(offer) is some(count) and agreed != count {
    if not await ask(offer, count) { return false }
    agreed = count
  }

  true
}

// The count of the work that the offer would replace, if that takes fewer tubes.
fn better_work(offer: Offer) -> Int? {
  (night, word) = (offer.night, offer.sign.word)
  offer.beaten_by(saves.work_at_stake(night, word, wall.draft_of(night, word)))
}

fn ask(offer: Offer, count: Int) -> Bool {
  (word, offered) = (offer.sign.word, tubes(offer.sign.tubes.size))
  await dialog.confirm(
    "Replace your better sign?",
    detail: "Your unfinished {word} takes {tubes(count)}, and the one in the {offer.source.name} takes {offered}.",
    accept: "Replace it",
    decline: "Keep my work",
    is_destructive: true,
  )
}
