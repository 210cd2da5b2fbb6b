// Whether the sign is lit, and the solo that lights it.
import ./melody { melody_for }
import ./sax
import ./sign { Sign }
import ./solo { Phrase, phrases_for }

pub type Power = off | playing | on

pub var power = Power.off
pub var phrases = List<Phrase>()
pub var time = 0.0

pub action play(sign: Sign) {
  restart if running

  @power = :playing
  @phrases = phrases_for(sign)
  @time = 0.0
  sax.warm_up()
  var notes_left = melody_for(@phrases).reversed()
  var last_frame = await Window.next_frame()
  while @phrases.any(phrase => @time < phrase.ends) {
    now = await Window.next_frame()

    // A hidden tab gets no frames, and the solo waits for it.
    @time += min(now - last_frame, 100.0) / 1000.0
    last_frame = now
    while notes_left.last() is some(note) and note.starts <= @time {
      sax.blow(note)
      _ = notes_left.pop()
    }
  }

  @power = :on
}

pub fn switch_off() {
  play.stop()
  @power = :off
}

pub fn switch_on() {
  play.stop()
  @power = :on
}
