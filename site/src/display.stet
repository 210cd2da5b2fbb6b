// How the sign on the wall is shown: glowing, or dark with a hint or a tube pointed out.
import ./bender { Aid, hint_for }
import ./hand
import ./saves
import ./show
import ./solo { phrases_for }
import ./wall

pub var aid = Aid.nothing

// The page tests check these after every event.
tested claim if show.power is not :off { wall.night.accepts(wall.sign) and @aid is :nothing }
tested claim if show.power is not :off { wall.was_lit }
tested claim if show.power is :playing { show.phrases == phrases_for(wall.sign) }
tested claim if @aid is :hint(hint) { hint_for(wall.sign) == hint }
tested claim if @aid is :tracing(tube) { tube < wall.sign.tubes.size }

tested claim if hand.work is some(work) {
  work.sign.strokes == wall.sign.strokes and show.power is :off and @aid is :nothing
}

// Another tab may light a sign too.
task follow_album {
  restart on saves.album

  wall.remember_album()

  // If it has bent this very sign another way, the breath is no longer in the glass.
  if show.power is :playing and show.phrases != phrases_for(wall.sign) { present() }
}

task present_first_sign { present() }

// Shows the chosen sign with nothing pointed out. It's still on if it has been lit before.
pub fn present() {
  hand.put_down()
  @aid = :nothing
  if wall.was_lit and wall.night.accepts(wall.sign) { show.switch_on() } else { show.switch_off() }
}

pub fn ask_for_hint() {
  if hint_for(wall.sign) is some(hint) { point_out(:hint(hint)) }
}

pub fn toggle_tracing(tube: Size) {
  if @aid == :tracing(tube) { present() } else { point_out(:tracing(tube)) }
}

pub fn point_out(wanted: Aid) {
  @aid = wanted
  show.switch_off()
}

pub fn clear_aid() { @aid = :nothing }

// Moving a letter breaks the glass, so the light goes out.
pub fn follow_move() {
  show.switch_off()

  // A hint may take several nudges to follow, so it stays for as long as it's still the next step.
  if not (@aid is :hint(hint) and hint_for(wall.sign) == hint) { clear_aid() }
}
