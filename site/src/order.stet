// The club's order for the night, and the words to choose from.
import ./bench
import ./night { Choice }
import ./verdict { tubes }

pub view Order() {
  <section class="order" aria-label="Tonight’s order">
    <p class="night">"Night {bench.night.number}"</p>
    <h2>{bench.night.subject}</h2>
    <p class="budget">"The bender has " <strong>{tubes(bench.night.budget())}</strong> "."</p>
  </section>
}

pub view Words() {
  live possible = bench.night.possible()

  <section class="words" aria-label="Words">
    <ul>
      for index, choice in bench.night.choices key choice.word {
        <li><WordButton index={index} choice={choice}/></li>
      }
    </ul>
    <p class="odds">
      "{@possible.size} of these words can meet the budget"
      if @possible.any(choice => choice.fewest == 1) { ", and one needs only a single tube" }
      "."
      if bench.lit_count > 0 {
        " "
        <strong>
          if bench.lit_count == @possible.size {
            "You’ve lit them all!"
          } else {
            "You’ve lit {bench.lit_count}."
          }
        </strong>
      }
    </p>
  </section>
}

view WordButton(index: Size, choice: Choice) {
  live finished = bench.finished[index]
  live is_lit = @finished is some(sign) and bench.night.accepts(sign)
  live is_hopeless = @finished is not none and choice.fewest > bench.night.budget()

  <button
    class="plain word"
    class.lit={@is_lit}
    class.hopeless={@is_hopeless}
    aria-pressed={index == bench.chosen}
    on.click={bench.choose(index)}
  >
    <b>{choice.word}</b>
    " "
    <small>
      if @is_hopeless {
        "needs {choice.fewest}"
      } else if @is_lit and @finished is some(sign) {
        "lit with {sign.tubes.size}"
      } else {
        {tubes(bench.drafts[index].tubes.size)}
      }
    </small>
  </button>
}
