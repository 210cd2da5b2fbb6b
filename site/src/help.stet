// The two dialogs: how to play, and where tonight's budget came from.
import widgets/dialog
import ./glass { Diagram, Portrait }
import ./sign { Sign }
import ./verdict { tubes }
import ./wall

pub view Help(children: view(), on.close) {
  <dialog.Dialog class="help" aria-label="How to play" on.close={on.close()}>
    <h2 tabindex="-1" autofocus>"How to play"</h2>
    <p>
      "Each night the club wants a new sign, and the glass bender has only two or three tubes. "
      "A tube can bend anywhere and meet other glass at a point, but no stroke is covered twice. "
      "Pick a word, and drag its letters up or down until it takes few enough."
    </p>
    <div class="examples">
      <Example sign={Sign.level("LU")}>"The loose ends of each tube are ringed."</Example>
      <Example sign={Sign("LU", [1, -2])}>
        "Bring two ends together, and two tubes become one."
      </Example>
      <Example sign={Sign("LC", [1, 0])}>"An end that meets a corner saves nothing…"</Example>
      <Example sign={Sign("LO", [1, 0])}>
        "…unless that glass has no loose ends, like an O."
      </Example>
    </div>
    <p>
      "The count is always the fewest tubes that the joined strokes allow. Press a tube in the rack "
      "to trace it. Half of each night’s words can’t meet the budget, so choose well: ends that are "
      "deep inside a letter, like the foot of a T, can never be joined."
    </p>
    <h3>"Bending by hand"</h3>
    <p>
      "Once a sign is within budget, press Bend it to find the route yourself, with as many tubes as "
      "its count. Start a tube at a ringed joint, where the glass ends or branches. Then lay one run "
      "at a time, from the tube’s tip to the next joint: drag along the glass, or press a run or its "
      "arrow. A tube ends when its tip has no bare run, and laying the last run lights the sign."
    </p>
    <p>
      "Nothing warns you of a dead end. Undo takes back a run, and Hint shows a way on or says how "
      "many to take back. You can leave and come back, but moving a letter drops what you’ve laid."
    </p>
    <h3>"Sharing a sign"</h3>
    <p>
      "Once a sign glows, press Share for a link to send to a friend. It hangs the sign on their "
      "wall, with the tubes that are on yours, ready for them to light."
    </p>
    <div class="keys">
      <p>
        "On a letter, "
        <kbd>"↑"</kbd> <kbd>"↓"</kbd>
        " slide it, and "
        <kbd>"←"</kbd> <kbd>"→"</kbd>
        " pick another. While you bend, the arrows pick a joint or a run, "
        <kbd>"Enter"</kbd>
        " takes it, and "
        <kbd>"Esc"</kbd>
        " leaves."
      </p>
      children()
    </div>
    <footer><button class="primary" on.click={on.close()}>"Back to the sign"</button></footer>
  </dialog.Dialog>
}

view Example(sign: Sign, children: view()) {
  <figure>
    <Diagram sign={sign}/>
    <figcaption><b>"{tubes(sign.tubes.size)}."</b> " " children()</figcaption>
  </figure>
}

pub view HouseSign(on.close) {
  live sign = wall.night.house_sign

  <dialog.Dialog class="house" aria-label="The bender’s own sign" on.close={on.close()}>
    <h2>"The bender’s own sign"</h2>
    <figure><Portrait sign={@sign}/></figure>
    <p>
      "The bender built {@sign.word} from {tubes(@sign.tubes.size)}, and that set tonight’s budget."
    </p>
    <footer><button class="primary" on.click={on.close()}>"Back to the sign"</button></footer>
  </dialog.Dialog>
}
