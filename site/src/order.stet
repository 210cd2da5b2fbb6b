// The club's order for the night, and the words to choose from.
import icons { Icon }
import ./bench
import ./help { HouseSign }
import ./night { Choice, last_night }
import ./stage
import ./verdict { tubes }

pub view Order() {
  var is_peeking = false

  // Back can change the night behind the dialog, which would give that night's sign away.
  task stop_peeking {
    restart on bench.night.number

    @is_peeking = false
  }

  <section class="order" aria-label="Tonight’s order">
    <nav aria-label="Nights">
      if bench.night.number > 1 {
        <a
          class="earlier"
          href={bench.link_to(bench.night.number - 1)}
          aria-label="The night before"
        >
          <Icon name={icons.chevron_left}/>
        </a>
      }
      <p class="night">"Night {bench.night.number}"</p>
      if bench.night.number < last_night {
        <a href={bench.link_to(bench.night.number + 1)} aria-label="The night after">
          <Icon name={icons.chevron_right}/>
        </a>
      }
    </nav>
    <h2>{bench.night.subject}</h2>
    <p class="budget">"The bender has " <strong>{tubes(bench.night.budget())}</strong> "."</p>
    <button class="link peek" on.click={@is_peeking = true}>"Peek at the bender’s own sign"</button>
  </section>
  if @is_peeking { <HouseSign on.close={@is_peeking = false}/> }
}

pub view Words() {
  live possible = bench.night.possible()

  <section class="words" aria-label="Words">
    <ul>
      for index, choice in bench.night.choices key choice.word {
        <li><WordButton index={index} choice={choice}/></li>
      }
    </ul>
    <p class="odds">
      "{@possible.size} of these words can meet the budget"
      if @possible.any(choice => choice.fewest == 1) { ", and one needs only a single tube" }
      "."
      if bench.lit_count > 0 {
        " "
        <strong>
          if bench.lit_count == @possible.size {
            "You’ve lit them all!"
          } else {
            "You’ve lit {bench.lit_count}."
          }
        </strong>
      }
    </p>
    if bench.lit_count > 0 and bench.night.number < last_night {
      <a class="button onward" href={bench.link_to(bench.night.number + 1)}>
        "On to night {bench.night.number + 1}"
        <Icon name={icons.arrow_right}/>
      </a>
    }
  </section>
}

view WordButton(index: Size, choice: Choice) {
  live finished = bench.finished[index]
  live is_lit = @finished is some(sign) and bench.night.accepts(sign)
  live is_hopeless = @finished is not none and choice.fewest > bench.night.budget()

  <button
    class="plain word"
    class.lit={@is_lit}
    class.hopeless={@is_hopeless}
    aria-pressed={index == bench.chosen}
    on.click={
      bench.choose(index)
      stage.bring_into_sight()
    }
  >
    <b>{choice.word}</b>
    " "
    <small>
      if @is_hopeless {
        "needs {choice.fewest}"
      } else if @is_lit and @finished is some(sign) {
        "lit with {sign.tubes.size}"
        if sign.is_by_hand { <span class="by-hand">" by hand"</span> }
      } else {
        {tubes(bench.drafts[index].tubes.size)}
      }
    </small>
  </button>
}
