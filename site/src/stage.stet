// The picture of the club, with the sign on its wall.
import ./bench
import ./glass { Workings }
import ./picture { place, scene_height, scene_width }
import ./rails { Rails }
import ./verdict { tubes }

pub view Stage() {
  <div class="stage">
    <svg
      viewBox="0 0 {scene_width} {scene_height}"
      role="img"
      aria-label="The sign {bench.sign.word}, in {tubes(bench.sign.tubes.size)}"
    >
      <rect class="board" x="36" y="18" width="728" height="336" rx="14"/>
      <g transform={place(bench.sign.word).transform()} key={bench.sign.word}>
        <Workings sign={bench.sign}/>
      </g>
    </svg>
    <Rails/>
  </div>
}
