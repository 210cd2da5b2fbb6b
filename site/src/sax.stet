// The saxophone's voice: a sawtooth that scoops up to its pitch, through a filter that opens with
// the breath.
import browser
import storage
import ./melody { Note }

const loudness = 0.16
const attack = 0.03
const release = 0.08

// Muting fades the sound over this time, since cutting it dead would click.
const fade = 0.04

live muting = storage.slot("muted", false)
pub live is_muted = @muting.value

var audio: AudioContext? = none

// Every note goes out through this. Muting closes it for good, so a note that's cut can't come
// back.
var outlet: GainNode? = none

// This is a task because another tab can turn the sound off too.
task hush {
  run while @is_muted

  closing = @outlet.take() else return
  now = closing.context.current_time
  closing.gain.set_value_at_time(1.0, now)
  closing.gain.linear_ramp_to_value_at_time(0.0, now + fade)
}

pub fn toggle_mute() {
  @muting.set(not @is_muted)
  warm_up()
}

// A browser only allows sound that starts with a click or a key, so call this from a handler.
pub fn warm_up() {
  if @is_muted or @audio is not none { return }
  if window.supports("AudioContext") { @audio = AudioContext() }
}

pub fn blow(note: Note) {
  if @is_muted { return }
  context = @audio else return
  now = context.current_time
  ends = now + max(note.length, 2.0 * attack)
  frequency = 440.0 * 2.0.pow(F64(note.pitch - 69) / 12.0)

  reed = OscillatorNode(context, frequency: frequency, type: :sawtooth)
  reed.detune.set_value_at_time(-70.0, now)
  reed.detune.linear_ramp_to_value_at_time(0.0, now + 2.0 * attack)
  add_vibrato(context, reed, ends + release)

  horn = BiquadFilterNode(context, type: :lowpass, q: 4.0)
  horn.frequency.set_value_at_time(frequency * 1.5, now)
  horn.frequency.linear_ramp_to_value_at_time(900.0 + frequency * 4.0, now + 2.0 * attack)
  horn.frequency.linear_ramp_to_value_at_time(500.0 + frequency * 2.0, ends + release)

  volume = GainNode(context)
  volume.gain.set_value_at_time(0.0, now)
  volume.gain.linear_ramp_to_value_at_time(loudness, now + attack)
  volume.gain.linear_ramp_to_value_at_time(loudness * 0.6, ends)
  volume.gain.linear_ramp_to_value_at_time(0.0, ends + release)

  reed.connect(horn)
  horn.connect(volume)
  volume.connect(open_outlet(context))
  reed.start(now)
  reed.stop(ends + release)
}

fn open_outlet(context: AudioContext) -> GainNode {
  if @outlet is some(open) { return open }
  fresh = GainNode(context)
  fresh.connect(context.destination)
  @outlet = fresh
  fresh
}

// It grows slowly, so only the long notes have any.
fn add_vibrato(context: AudioContext, reed: OscillatorNode, ends: F64) {
  now = context.current_time
  wobble = OscillatorNode(context, frequency: 5.2)
  depth = GainNode(context)
  depth.gain.set_value_at_time(0.0, now)
  depth.gain.linear_ramp_to_value_at_time(28.0, now + 0.7)
  wobble.connect(depth)
  depth.connect(reed.detune)
  wobble.start(now)
  wobble.stop(ends)
}
