// The controls that lie over the picture: a rail for each letter, with a button at each end.
import browser
import icons { Icon }
import ./alphabet { Word }
import ./letters
import ./picture {
  Spot, frame_height, frame_top, letter_left, notch_height, place, scene_height, scene_width,
}
import ./press
import ./show
import ./sign { Height, reach }
import ./wall

// A pointer that's holding a letter, and where the two were when it took hold.
data Grip { pointer: Int, y: F64, height: Height }

pub view Rails() {
  <div
    class="rails"
    class.resting={show.power is not :off}
    key={(wall.night.number, wall.sign.word)}
    role="group"
    aria-label="Letters"
  >
    for index, height in wall.sign.heights key index {
      <Rail word={wall.sign.word} index={index} height={height}/>
    }
  </div>
}

view Rail(word: Word, index: Size, height: Height) {
  live name = "letter {index + 1}, {Char(word[index])}"
  live top_left = place(word).in_scene(Spot { x: letter_left(word, index), y: frame_top })
  live bottom_right =
    place(word).in_scene(Spot { x: letter_left(word, index + 1), y: frame_top + frame_height })

  <div
    class="rail"
    style.left="{100.0 * @top_left.x / scene_width}%"
    style.top="{100.0 * @top_left.y / scene_height}%"
    style.width="{100.0 * (@bottom_right.x - @top_left.x) / scene_width}%"
    style.height="{100.0 * (@bottom_right.y - @top_left.y) / scene_height}%"
  >
    <Nudge label="Raise {@name}" index={index} notches={1} is_stuck={height == reach}/>
    <Slider label="Height of {@name}" index={index} height={height}/>
    <Nudge label="Lower {@name}" index={index} notches={-1} is_stuck={height == -reach}/>
  </div>
}

// These are left out of the tab order, since the slider between them takes the arrow keys.
view Nudge(label: Str, index: Size, notches: Int, is_stuck: Bool) {
  <button
    class="plain nudge"
    class.up={notches > 0}
    tabindex="-1"
    aria-label={label}
    disabled={is_stuck}
    on.click={
      if press.is_left_from_bending(event.click_count) { return }
      letters.nudge(index, notches)

      // Scrolling to the letter would take this button out from under the pointer.
      document.get_element_by_id("letter-{index}")?.focus(prevent_scroll: true)
    }
  >
    <Icon name={if notches > 0 { icons.chevron_up } else { icons.chevron_down }}/>
  </button>
}

view Slider(label: Str, index: Size, height: Height) {
  var grip: Grip? = none

  // A letter that's held ignores other pointers, such as a finger that brushes it.
  fn take_hold(event: PointerEvent) {
    if event.button != 0 or (@grip is some(held) and held.pointer != event.id) { return }
    @grip = Grip { pointer: event.id, y: event.y, height }
    letters.take_hold(index)
  }

  fn follow(event: PointerEvent) {
    held = @grip else return
    if held.pointer != event.id { return }
    notches = (held.y - event.y) / event.height * frame_height / notch_height
    letters.slide(index, held.height + notches.round().to_int_clamped(-2 * reach, 2 * reach))
  }

  fn let_go() {
    @grip = none
    letters.let_go(index)
  }

  fn put_back() {
    if @grip is some(held) { letters.undo_drag(index, held.height) }
    @grip = none
  }

  <div
    id="letter-{index}"
    class="slider"
    class.held={@grip is not none}
    role="slider"
    tabindex="0"
    aria-label={label}
    aria-orientation="vertical"
    aria-valuemin={-reach}
    aria-valuemax={reach}
    aria-valuenow={height}
    aria-valuetext={describe(height)}
    on.pointerdown={take_hold(event)}
    on.pointermove={follow(event)}
    on.pointerup={if @grip?.pointer == event.id { let_go() }}
    on.lostpointercapture={if @grip?.pointer == event.id { let_go() }}
    on.pointercancel={if @grip?.pointer == event.id { put_back() }}
    on.keydown.escape={put_back()}
    on.keydown={answer_key(index, event)}
  ></div>
}

fn answer_key(index: Size, event: KeyEvent) {
  if event.alt or event.ctrl or event.meta { return }
  match event.key {
    "ArrowUp" => letters.nudge(index, 1)
    "ArrowDown" => letters.nudge(index, -1)
    "ArrowLeft" => focus_letter(max(index - 1, 0))
    "ArrowRight" => focus_letter(min(index + 1, wall.sign.word.size - 1))
    else => return
  }

  event.prevent_default()
}

fn focus_letter(index: Int) { Window.focus("letter-{index}") }

table describe(height: Height) -> Text {
  0     => "on the line"
  1..=2 => "{height} up"
  else  => "{-height} down"
}
