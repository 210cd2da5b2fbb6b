// The scenery: the club's wall and windows, and the saxophonist on the sidewalk.
import ./picture { scene_height, scene_width }

// The club opens once its sign is lit.
pub view Street(is_open: Bool, is_playing: Bool) {
  <g class.open={is_open} class.playing={is_playing}>
    <Paints/>
    <rect width={scene_width} height={scene_height} fill="url(#bricks)"/>
    <rect width={scene_width} height={scene_height} fill="url(#dusk)"/>
    <ellipse class="spill" cx="400" cy="230" rx="520" ry="330" fill="url(#neon-light)"/>
    <rect class="sidewalk" y="494" width={scene_width} height="26"/>
    <ellipse class="spill" cx="440" cy="506" rx="300" ry="14" fill="url(#warm-light)"/>
    <Pane x={214}><Dancers/></Pane>
    <Pane x={476}><Bassist/></Pane>
    <Door/>
    <Cat/>
    <ellipse cx="112" cy="440" rx="105" ry="100" fill="url(#warm-light)" opacity="0.5"/>
    <Saxophonist/>
    <rect class="board" x="36" y="18" width="728" height="336" rx="14"/>
    for (x, y) in [(52, 34), (748, 34), (52, 338), (748, 338)] key (x, y) {
      <circle class="bolt" cx={x} cy={y} r="3.5"/>
    }
  </g>
}

view Paints() {
  <defs>
    <pattern id="bricks" width="44" height="32" patternUnits="userSpaceOnUse">
      <rect width="44" height="32" fill="#1b1226"/>
      <path fill="#321c36" d="M1,1 h42 v14 h-42z M23,17 h22 v14 h-22z M-1,17 h22 v14 h-22z"/>
    </pattern>
    <radialGradient id="dusk" r="0.75">
      <stop offset="0.4" stop-color="#0a0814" stop-opacity="0"/>
      <stop offset="1" stop-color="#0a0814" stop-opacity="0.75"/>
    </radialGradient>
    <radialGradient id="neon-light">
      <stop offset="0.45" stop-opacity="0.42"/>
      <stop offset="1" stop-opacity="0"/>
    </radialGradient>
    <radialGradient id="warm-light">
      <stop offset="0" stop-color="#ffc98a" stop-opacity="0.6"/>
      <stop offset="1" stop-color="#ffc98a" stop-opacity="0"/>
    </radialGradient>
  </defs>
}

view Pane(x: Int, children: view()) {
  <g transform="translate({x} 392)">
    <rect class="pane" width="110" height="78"/>
    <g class="guests">children()</g>
    <path class="curtain" d="M0,0 h26 q-2,34 -26,50z M110,0 h-26 q2,34 26,50z"/>
    <path class="frame" d="M0,0 h110 v78 h-110z M-6,79 h122"/>
  </g>
}

view Dancers() {
  <circle cx="43" cy="27" r="6.5"/>
  <path d="M32,78 l2,-38 q9,-8 17,0 l5,5 l9,-3 l1,5 l-13,5 l-2,26z"/>
  <circle cx="70" cy="32" r="6"/>
  <circle cx="76" cy="27" r="3.5"/>
  <path d="M55,78 l9,-21 l-1,-15 q7,-5 12,1 l9,-9 l2,-14 l3,1 l-1,15 l-12,15 l-2,7 l12,21z"/>
}

view Bassist() {
  <circle cx="40" cy="26" r="6.5"/>
  <path d="M29,78 l2,-39 q9,-8 18,0 l11,-5 l2,4 l-12,9 l0,31z"/>
  <path d="M57,10 l4,-1 l5,31 q12,0 11,12 q-4,6 2,10 q7,8 3,16 h-28 q-5,-8 0,-14 q5,-5 -1,-9 q-2,-11 9,-14z"/>
}

view Door() {
  <g transform="translate(400 494)">
    <rect class="door" x="-34" y="-96" width="68" height="96"/>
    <circle class="pane" cx="-17" cy="-62" r="10"/>
    <circle class="pane" cx="17" cy="-62" r="10"/>
    <path class="frame" d="M-34,0 v-96 h68 v96 M0,0 v-96"/>
    <path class="brass-line" d="M-6,-44 v14 M6,-44 v14"/>
    <path class="awning" d="M-50,-128 h100 l14,16 v18 h-128 v-18z"/>
    <path class="brass-line" d="M-64,-112 h128"/>
    <text y="-99">"THE BLUE REED"</text>
  </g>
}

view Cat() {
  <g transform="translate(676 500)">
    <path class="bin" d="M-18,0 l-3,-42 h-3 v-5 h48 v5 h-3 l-3,42z"/>
    <path class="frame" d="M-10,-36 l1,30 M0,-36 v30 M10,-36 l-1,30"/>
    <path
      class="cat"
      d="M-11,-47 q-2,-14 2,-21 q-5,-4 -3,-10 l-1,-8 l6,4 h5 l6,-4 l-1,9 q1,4 -1,7 q13,8 11,23z"
    />
    <path class="tail" d="M12,-49 q16,0 16,-14 q0,-7 5,-8"/>
    <path class="eyes" d="M-8,-76 h0.1 M-2,-76 h0.1"/>
  </g>
}

view Saxophonist() {
  <g transform="translate(106 508)">
    <ellipse class="shadow" rx="42" ry="5"/>
    <path class="trousers" d="M-8,-60 l-4,29 l-8,26 M1,-60 l11,26 l-2,29"/>
    <path class="shoes" d="M-24,-2 h14 M7,-2 h15"/>
    <g class="swaying">
      <path class="sleeve far" d="M-6,-103 l12,12 l9,-8"/>
      <path class="jacket" d="M-17,-52 q-2,-28 -6,-50 q8,-12 22,-7 q8,26 11,55z"/>
      <circle class="skin" cx="-10" cy="-120" r="9"/>
      <path class="hat" d="M-27,-121 l6,-5 l-1,-11 q9,-1 17,-6 l5,11 l8,0 l-2,3z"/>
      <path class="brass-line neck" d="M-1,-118 q13,-5 15,9"/>
      <path
        class="brass"
        d="M12,-110 h4 l4,41 q3,5 6,0 l3,-13 q1,-7 -1,-12 l20,13 q-9,1 -11,7 l-3,11 q-4,11 -14,9 q-10,-2 -10,-14z"
      />
      <ellipse class="mouth" cx="38" cy="-87.5" rx="12" ry="3.5" transform="rotate(33 38 -87.5)"/>
      <path class="keys" d="M17,-101 h0.1 M18,-94 h0.1 M18.5,-87 h0.1 M19,-80 h0.1"/>
      <path class="sleeve" d="M-14,-102 l2,23 l18,3"/>
      <circle class="skin" cx="12" cy="-76" r="4"/>
    </g>
  </g>
}
