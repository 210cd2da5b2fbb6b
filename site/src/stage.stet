// The picture of the club, with the sign on its wall.
import ./display
import ./glass { Handiwork, Neon, NeonFilters, Workings }
import ./hand
import ./jig { Jig }
import ./picture { place, scene_height, scene_width }
import ./press
import ./rails { Rails }
import ./show
import ./solo { Phrase }
import ./street { Street }
import ./verdict { tubes }
import ./wall

// The style sheets lay out a phone on its side under this same query.
const sideways = "(min-width: 560px) and (max-height: 520px)"

// Such a screen has no room for the words or the gallery beside the sign that they choose.
pub fn bring_into_sight() {
  if Window.matches_media(sideways) { Window.scroll_into_view("workshop") }
}

pub view Stage() {
  live state = if show.power is :on { "lit" } else { "unlit" }

  // The bending moves the focus itself, so its press mustn't take that to whatever is under it.
  <div
    class="stage"
    role="presentation"
    on.pointerdown={press.begin()}
    on.mousedown={if press.is_for_bending { event.prevent_default() }}
    on.click={press.end(event.click_count)}
  >
    <svg
      viewBox="0 0 {scene_width} {scene_height}"
      role="img"
      aria-label="The sign {wall.sign.word}, {@state}, in {tubes(wall.sign.tubes.size)}"
    >
      <NeonFilters/>
      <Street is_open={show.power is :on} is_playing={show.power is :playing}/>
      <g transform={place(wall.sign.word).transform()} key={wall.sign.word}>
        match show.power {
          :off if hand.work is some(work) => <Handiwork work={work} news={hand.news}/>
          :off => <Workings sign={wall.sign} aid={display.aid}/>
          :playing => <Neon
            sign={wall.sign}
            shares={show.phrases.map(it => it.lit_share(show.time))}
          />
          :on => <Neon sign={wall.sign} shares={wall.sign.tubes.map(_ => 1.0)}/>
        }
      </g>
      if show.power is :playing {
        for index, phrase in show.phrases if phrase.starts <= show.time < phrase.ends key index {
          <Breath phrase={phrase} time={show.time}/>
        }
      }
    </svg>
    if hand.work is some(work) { <Jig work={work}/> } else { <Rails/> }
  </div>
}

view Breath(phrase: Phrase, time: F64) {
  live head = phrase.head(time)

  <g class="breath" fill="url(#breath)">
    <radialGradient id="breath">
      <stop offset="0" stop-color="#fffdf0"/>
      <stop offset="0.3" stop-color="#ffd77a" stop-opacity="0.7"/>
      <stop offset="1" stop-color="#ff9d2e" stop-opacity="0"/>
    </radialGradient>
    for puff in phrase.puffs(time) key puff.id {
      <circle class="puff" cx={puff.spot.x} cy={puff.spot.y} r={puff.radius}/>
    }

    <circle class="head" cx={@head.x} cy={@head.y} r="24"/>
  </g>
}
