// The controls that lie over the picture while the glass is bent by hand: a knob for each move.
import browser
import icons { Icon }
import widgets/list_keys
import ./bench
import ./bending { Bending, Move }
import ./directions { name_move }
import ./glass { gas }
import ./hand
import ./knobs { Knob, desktop_radius, knobs_for, phone_radius }
import ./picture { scene_height, scene_width }
import ./stage

pub fn begin() {
  if not bench.begin_bending() { return }
  stage.bring_into_sight()
  focus_next()
}

pub fn leave() {
  if hand.work is none { return }
  bench.leave_bending()
  focus("bend")
}

// This is for the shortcut, which may take away the knob that has the focus.
pub fn undo() {
  if hand.work is none { return }
  hand.undo()
  focus_next()
}

// The move that's shown gets the focus, so that Enter makes it.
pub fn hint() {
  hand.ask_for_hint()
  :hinted(:make(move)) = hand.news else return
  if hand.work?.moves().find(move) is some(index) { focus("knob-{index}") }
}

fn make(move: Move) {
  bench.bend(move)
  focus_next()
}

// A move takes its own knob away.
fn focus_next() {
  work = hand.work else return focus("light")
  focus(if work.is_out_of_tubes() { "undo" } else { "knob-0" })
}

// Scrolling to it would take the glass out from under the pointer.
action focus(id: Text) {
  restart if running

  await next_draw()
  document.get_element_by_id(id)?.focus(prevent_scroll: true)
}

fn knob_radius() -> F64 {
  is_phone = Window.matches_media("(max-width: 860px), (max-height: 520px)")
  if is_phone { phone_radius } else { desktop_radius }
}

pub view Jig(work: Bending) {
  var radius = knob_radius()
  live offered = knobs_for(work, @radius)

  task follow_window {
    loop {
      await Window.wait_for(["resize"])
      @radius = knob_radius()
    }
  }

  <div class="jig {gas(work.tube_number() - 1)}" role="group" aria-label="Glass to bend">
    <svg viewBox="0 0 {scene_width} {scene_height}" aria-hidden="true">
      for index, knob in @offered if knob.face != knob.anchor key index {
        <line x1={knob.anchor.x} y1={knob.anchor.y} x2={knob.face.x} y2={knob.face.y}/>
      }
    </svg>
    for index, knob in @offered key name_move(work.sign, knob.move) {
      <button
        id="knob-{index}"
        class="plain knob"
        class.hinted={hand.news == :hinted(:make(knob.move))}
        class.aside={knob.move is :start(_) and work.start is not none}
        aria-label={name_move(work.sign, knob.move)}
        style.left="{100.0 * knob.spot.x / scene_width}%"
        style.top="{100.0 * knob.spot.y / scene_height}%"
        style.width="{200.0 * @radius / scene_width}%"
        on.click={make(knob.move)}
        on.keydown={press(index, @offered.size, event)}
      >
        <span
          class="mount"
          style.translate="{50.0 * (knob.face.x - knob.spot.x) / @radius}% {50.0 * (knob.face.y - knob.spot.y) / @radius}%"
        >
          <Face knob={knob}/>
        </span>
      </button>
    }
  </div>
}

view Face(knob: Knob) {
  live heading = (knob.ahead.y - knob.anchor.y).atan2(knob.ahead.x - knob.anchor.x)

  match knob.move {
    :start(_) => <span class="face ring"></span>
    :lay(_) => <span class="face arrow" style.rotate="{@heading.round_to(3)}rad">
      <Icon name={icons.arrow_right}/>
    </span>
  }
}

fn press(index: Size, count: Size, event: KeyEvent) {
  if event.alt or event.ctrl or event.meta { return }
  step = list_keys.move_for(event.key, :row) else list_keys.move_for(event.key, :column) else return
  if list_keys.item_after(step, index, count, :wrap, _ => true) is some(next) {
    Window.focus("knob-{next}")
  }

  event.prevent_default()
}
