// The picture of the club, with the sign on its wall.
import ./bench
import ./glass { Workings }
import ./picture { place, scene_height, scene_width }
import ./rails { Rails }
import ./street { Street }
import ./verdict { tubes }

pub view Stage() {
  <div class="stage">
    <svg
      viewBox="0 0 {scene_width} {scene_height}"
      role="img"
      aria-label="The sign {bench.sign.word}, in {tubes(bench.sign.tubes.size)}"
    >
      <Street is_open={bench.night.accepts(bench.sign)} is_playing={false}/>
      <g transform={place(bench.sign.word).transform()} key={bench.sign.word}>
        <Workings sign={bench.sign}/>
      </g>
    </svg>
    <Rails/>
  </div>
}
