// Draws a sign's glass, in the sign's own units.
import ./alphabet { Word, glyph_of }
import ./bender { Aid }
import ./bending { Bending }
import ./directions { News }
import ./picture {
  frame_height, frame_top, letter_left, notch_height, spot_of, strokes_path, tube_path, view_box,
}
import ./runs { joints_of }
import ./sign { Height, Sign }
import ./tube { Tube }

const color_count = 10
const mood_count = 5

// The class that gives a tube its color, wherever it's shown.
pub fn gas(index: Int) -> HtmlName { "gas-{index % color_count}" }

// The class that picks a night's colors, for everything inside it.
pub fn mood(night: Int) -> HtmlName { "mood-{(night - 1) % mood_count}" }

// The sign as it is on the bench: bare letters that slide, and the tubes laid over them.
pub view Workings(sign: Sign, aid: Aid = :nothing) {
  <g class="workings">
    <Guides sign={sign}/>
    for index, height in sign.heights key index {
      <Letter class="letter" word={sign.word} index={index} height={height}/>
    }

    // The key starts the fade again, so that the tubes appear once the letter has arrived.
    <g class="route" key={sign.heights}>
      for point in sign.contacts() key (point.x, point.y) {
        <circle class="contact" cx={spot_of(point).x} cy={spot_of(point).y} r="5"/>
      }

      for index, tube in sign.tubes key index {
        <g class="tube {gas(index)}" class.faded={aid is :tracing(traced) and traced != index}>
          <Glass tube={tube} is_traced={aid == :tracing(index)}/>
        </g>
      }
    </g>
    if aid is :hint(hint) {
      <Letter class="wanted" word={sign.word} index={hint.index} height={hint.height}/>
    }
  </g>
}

// The sign while it's bent by hand. Nothing here is drawn from the bender's route.
pub view Handiwork(work: Bending, news: News) {
  <g class="handiwork {gas(work.tube_number() - 1)}">
    for index, run in work.bare key index {
      <path
        class="bare"
        class.way={work.tip() == run.start() or work.tip() == run.end()}
        d={tube_path(run)}
      />
    }

    for joint in joints_of(work.sign) key (joint.x, joint.y) {
      <circle class="joint" cx={spot_of(joint).x} cy={spot_of(joint).y} r="2"/>
    }

    <g class="laid">
      for index, tube in work.tubes key index {
        <g class="tube {gas(index)}"><Glass tube={tube} is_traced={false}/></g>
      }
    </g>
    if news is :hinted(:make(:lay(way))) { <path class="wanted" d={tube_path(way)}/> }
    if work.tip() is some(tip) {
      <circle class="flame" cx={spot_of(tip).x} cy={spot_of(tip).y} r="4"/>
    }
  </g>
}

view Letter(word: Word, index: Size, height: Height, ...path) {
  <path
    d={strokes_path(glyph_of(word[index]).strokes)}
    style.transform="translate({letter_left(word, index)}px, {F64(-height) * notch_height}px)"
    ...
  />
}

view Glass(tube: Tube, is_traced: Bool) {
  <path d={tube_path(tube)}/>
  if is_traced {
    <path
      class="spark"
      d={tube_path(tube)}
      pathLength="1"
      style.animation-duration="{tube.steps.size * 220}ms"
    />
  }

  // A ring can be opened anywhere, so it has no loose ends to mark.
  for i, end in [tube.start(), tube.end()] if not tube.is_ring() key i {
    <circle class="tip" cx={spot_of(end).x} cy={spot_of(end).y} r="2.5"/>
  }
}

// Letters can only touch on the lines between them, at the heights that are dotted.
view Guides(sign: Sign) {
  for index in 1..sign.word.size {
    x = letter_left(sign.word, index)
    <line
      class="seam"
      x1={x}
      x2={x}
      y1={frame_top}
      y2={frame_top + frame_height + 1.0}
      stroke-dasharray="0 {notch_height}"
    />
  }
}

// The sign with gas in it. `shares` says how much of each tube is lit, from its start.
pub view Neon(sign: Sign, shares: [F64]) {
  live paths = sign.tubes.map(tube_path)

  <g class="neon">
    for index, path in @paths key index {
      <path class="unlit" d={path}/>
    }

    for layer in Layer.all {
      <g class={layer.name}>
        for index, path in @paths if shares[index] > 0.0 key index {
          <path
            class={gas(index)}
            d={path}
            pathLength="1"
            stroke-dasharray="{shares[index].to_fixed(3)} 2"
          />
        }
      </g>
    }
  </g>
}

// These two draw a sign as a picture of its own, lit or on the bench.
pub view Portrait(sign: Sign) {
  <svg class="portrait" viewBox={view_box(sign.word, 20.0)} aria-hidden="true">
    <Neon sign={sign} shares={sign.tubes.map(_ => 1.0)}/>
  </svg>
}

pub view Diagram(sign: Sign) {
  <svg class="diagram" viewBox={view_box(sign.word, 12.0)} aria-hidden="true">
    <Workings sign={sign}/>
  </svg>
}

type Layer = haze | glow | body | core

// The blurs that every Neon on the page refers to.
pub view NeonFilters() {
  <defs>
    <filter id="haze" filterUnits="userSpaceOnUse" x="-40" y="-72" width="540" height="208">
      <feGaussianBlur stdDeviation="10"/>
    </filter>
    <filter id="glow" filterUnits="userSpaceOnUse" x="-40" y="-72" width="540" height="208">
      <feGaussianBlur stdDeviation="2.4"/>
    </filter>
  </defs>
}
