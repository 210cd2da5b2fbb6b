// The controls that lie over the picture while the glass is bent by hand: a knob for each move.
import browser
import icons { Icon }
import widgets/list_keys
import ./aim { Screen, move_at }
import ./bench
import ./bending { Bending, Move }
import ./directions { name_move }
import ./glass { gas }
import ./hand
import ./knobs { Knob, desktop_radius, knobs_for, phone_radius }
import ./picture { Spot, scene_height, scene_width }
import ./press
import ./pull { Pull }
import ./runs { Run }
import ./stage

// A pointer that goes further than this from where it came down is being dragged.
const tremor = 12.0

// The latest pointer to come down on the picture. `tapped` is the way that it came down on, for as
// long as it hasn't gone far.
data Grip {
  pointer: Int,
  from: Spot,
  pull: Pull,
  tapped: Run?,
  is_down: Bool = true,
  has_moved: Bool = false,
}

pub fn begin() {
  if not bench.begin_bending() { return }
  stage.bring_into_sight()
  focus_next()
}

pub fn leave() {
  if hand.work is none { return }
  bench.leave_bending()
  focus("bend")
}

// This is for the shortcut, which may take away the knob that has the focus.
pub fn undo() {
  if hand.work is none { return }
  hand.undo()
  focus_next()
}

// The move that's shown gets the focus, so that Enter makes it.
pub fn hint() {
  hand.ask_for_hint()
  :hinted(:make(move)) = hand.news else return
  if hand.work?.moves().find(move) is some(index) { focus("knob-{index}") }
}

fn make(move: Move) {
  bench.bend(move)
  focus_next()
}

// A move takes its own knob away.
fn focus_next() {
  work = hand.work else return focus("light")
  focus(if work.is_out_of_tubes() { "undo" } else { "knob-0" })
}

// Scrolling to it would take the glass out from under the pointer.
action focus(id: Text) {
  restart if running

  await next_draw()
  document.get_element_by_id(id)?.focus(prevent_scroll: true)
}

fn knob_radius() -> F64 {
  is_phone = Window.matches_media("(max-width: 860px), (max-height: 520px)")
  if is_phone { phone_radius } else { desktop_radius }
}

pub view Jig(work: Bending) {
  var radius = knob_radius()
  var grip: Grip? = none
  live offered = knobs_for(work, @radius)

  task follow_window {
    loop {
      await Window.wait_for(["resize"])
      @radius = knob_radius()
    }
  }

  // A start is picked at once, so that a drag can go on from it.
  fn take_hold(event: PointerEvent) {
    is_taken = @grip is some(held) and held.is_down and held.pointer != event.id
    if event.button != 0 or is_taken { return }
    from = spot_under(event)
    var tapped: Run? = none
    screen = Screen { knob_radius: @radius, pixel: scene_width / event.width }
    match move_at(work, screen, from) {
      some(:start(joint)) => make(:start(joint))
      some(:lay(way)) => tapped = way
      none => {}
    }

    pull = Pull(hand.work else return, from, held: tapped)
    @grip = Grip { pointer: event.id, from, pull, tapped }
  }

  fn follow(event: PointerEvent) {
    var held = @grip else return
    if held.pointer != event.id or not held.is_down { return }
    spot = spot_under(event)
    if spot.distance_to(held.from) > tremor { held.has_moved = true }
    if spot.distance_to(held.from) > @radius { held.tapped = none }
    if not held.has_moved { return }
    ways = held.pull.move_to(hand.work else return, spot)
    @grip = held
    for way in ways { make(:lay(way)) }
  }

  fn let_go(event: PointerEvent) {
    held = @grip else return
    if held.pointer != event.id or not held.is_down { return }
    @grip = Grip { ..held, is_down: false }
    if held.has_moved {
      for way in held.pull.lifted() { make(:lay(way)) }
    }
  }

  // A tap waits for its click, which the browser only sends if it takes the touch for a tap too.
  fn tap(event: PointerEvent) {
    if not press.is_by_pointer(event.click_count) or @grip?.is_down != false { return }
    if @grip.take()?.tapped is some(way) { make(:lay(way)) }
  }

  <div
    class="jig {gas(work.tube_number() - 1)}"
    role="presentation"
    data-allow-double-press=""
    on.pointerdown={take_hold(event)}
    on.pointermove={follow(event)}
    on.pointerup={let_go(event)}
    on.pointercancel={if @grip?.pointer == event.id { @grip = none }}
    on.click={tap(event)}
  >
    <svg viewBox="0 0 {scene_width} {scene_height}" aria-hidden="true">
      for index, knob in @offered if knob.face != knob.anchor key index {
        <line x1={knob.anchor.x} y1={knob.anchor.y} x2={knob.face.x} y2={knob.face.y}/>
      }
      if @grip is some(held) and held.is_down and held.has_moved {
        <polyline points={held.pull.drawn_out().map(spot => spot.text()).join(" ")}/>
      }
    </svg>

    // A knob only acts on a click whose press the picture didn't follow, such as a key's.
    <div role="group" aria-label="Glass to bend">
      for index, knob in @offered key name_move(work.sign, knob.move) {
        <button
          id="knob-{index}"
          class="plain knob"
          class.hinted={hand.news == :hinted(:make(knob.move))}
          class.aside={knob.move is :start(_) and work.start is not none}
          aria-label={name_move(work.sign, knob.move)}
          data-allow-double-press=""
          style.left="{100.0 * knob.spot.x / scene_width}%"
          style.top="{100.0 * knob.spot.y / scene_height}%"
          style.width="{200.0 * @radius / scene_width}%"
          on.click={
            if not press.is_by_pointer(event.click_count) or @grip is none { make(knob.move) }
          }
          on.keydown={answer_key(index, @offered.size, event)}
        >
          <span
            class="mount"
            style.translate="{50.0 * (knob.face.x - knob.spot.x) / @radius}% {50.0 * (knob.face.y - knob.spot.y) / @radius}%"
          >
            <Face knob={knob}/>
          </span>
        </button>
      }
    </div>
  </div>
}

fn spot_under(event: PointerEvent) -> Spot {
  Spot { x: event.x * scene_width / event.width, y: event.y * scene_height / event.height }
}

view Face(knob: Knob) {
  live heading = (knob.ahead.y - knob.anchor.y).atan2(knob.ahead.x - knob.anchor.x)

  match knob.move {
    :start(_) => <span class="face ring"></span>
    :lay(_) => <span class="face arrow" style.rotate="{@heading.round_to(3)}rad">
      <Icon name={icons.arrow_right}/>
    </span>
  }
}

fn answer_key(index: Size, count: Size, event: KeyEvent) {
  if event.alt or event.ctrl or event.meta { return }
  step = list_keys.move_for(event.key, :row) else list_keys.move_for(event.key, :column) else return
  if list_keys.item_after(step, index, count, :wrap, _ => true) is some(next) {
    Window.focus("knob-{next}")
  }

  event.prevent_default()
}
