// The club's order for the night, and the words to choose from.
import icons { Icon }
import ./address { link_to }
import ./bench
import ./help { HouseSign }
import ./night { Choice, last_night }
import ./stage
import ./verdict { tubes }
import ./wall

pub view Order() {
  var is_peeking = false

  // Back can change the night behind the dialog, which would give that night's sign away.
  task stop_peeking {
    restart on wall.night.number

    @is_peeking = false
  }

  <section class="order" aria-label="Tonight’s order">
    <nav aria-label="Nights">
      if wall.night.number > 1 {
        <a class="earlier" href={link_to(wall.night.number - 1)} aria-label="The night before">
          <Icon name={icons.chevron_left}/>
        </a>
      }
      <p class="night">"Night {wall.night.number}"</p>
      if wall.night.number < last_night {
        <a href={link_to(wall.night.number + 1)} aria-label="The night after">
          <Icon name={icons.chevron_right}/>
        </a>
      }
    </nav>
    <h2>{wall.night.subject}</h2>
    <p class="budget">"The bender has " <strong>{tubes(wall.night.budget())}</strong> "."</p>
    <button class="link peek" on.click={@is_peeking = true}>"Peek at the bender’s own sign"</button>
  </section>
  if @is_peeking { <HouseSign on.close={@is_peeking = false}/> }
}

pub view Words() {
  live possible = wall.night.possible()
  live lit_count = wall.album_signs.count(found => found is some(sign) and wall.night.accepts(sign))

  <section class="words" aria-label="Words">
    <ul>
      for index, choice in wall.night.choices key choice.word {
        <li><WordButton index={index} choice={choice}/></li>
      }
    </ul>
    <p class="odds">
      "{@possible.size} of these words can meet the budget"
      if @possible.any(choice => choice.fewest == 1) { ", and one needs only a single tube" }
      "."
      if @lit_count > 0 {
        " "
        <strong>
          if @lit_count == @possible.size {
            "You’ve lit them all!"
          } else {
            "You’ve lit {@lit_count}."
          }
        </strong>
      }
    </p>
    if @lit_count > 0 and wall.night.number < last_night {
      <a class="button onward" href={link_to(wall.night.number + 1)}>
        "On to night {wall.night.number + 1}"
        <Icon name={icons.arrow_right}/>
      </a>
    }
  </section>
}

view WordButton(index: Size, choice: Choice) {
  live best = wall.album_signs[index]
  live is_lit = @best is some(sign) and wall.night.accepts(sign)
  live is_hopeless = @best is not none and choice.fewest > wall.night.budget()

  <button
    class="plain word"
    class.lit={@is_lit}
    class.hopeless={@is_hopeless}
    aria-pressed={index == wall.chosen}
    on.click={
      bench.choose(index)
      stage.bring_into_sight()
    }
  >
    <b>{choice.word}</b>
    " "
    <small>
      if @is_hopeless {
        "needs {choice.fewest}"
      } else if @is_lit and @best is some(sign) {
        "lit with {sign.tubes.size}"
        if sign.is_by_hand { <span class="by-hand">" by hand"</span> }
      } else {
        {tubes(wall.drafts[index].tubes.size)}
      }
    </small>
  </button>
}
