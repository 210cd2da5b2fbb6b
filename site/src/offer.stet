// A sign that a card or a link would put on the wall, in place of any work on its word.
import ./night { NightNumber }
import ./sign { Sign }

pub type Source = gallery | link

pub data Offer { source: Source, night: NightNumber, sign: Sign }

// The fewest tubes that any of this work takes, if that's fewer than the offered sign does.
pub fn Offer.beaten_by(self, work: [Sign]) -> Int? {
  claim (result is none) == every sign in work { sign.tubes.size >= @sign.tubes.size }
  claim if result is some(count) {
    work.any(sign => sign.tubes.size == count) and work.all(sign => sign.tubes.size >= count)
  }

  best = try work.min_by(sign => sign.tubes.size)
  if best.tubes.size < @sign.tubes.size { best.tubes.size } else { none }
}
