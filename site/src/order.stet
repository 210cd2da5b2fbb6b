// The club's order for the night, and the words to choose from.
import ./bench
import ./night { Choice }
import ./sign { Sign }
import ./verdict { judge, tubes }

pub view Order() {
  <section class="order" aria-label="Tonight’s order">
    <p class="night">"Night {bench.night.number}"</p>
    <h2>{bench.night.subject}</h2>
    <p class="budget">"The bender has " <strong>{tubes(bench.night.budget())}</strong> "."</p>
  </section>
}

pub view Words() {
  live possible = bench.night.possible()

  <section class="words" aria-label="Words">
    <ul>
      for index, choice in bench.night.choices key choice.word {
        <li><WordButton index={index} choice={choice} draft={bench.drafts[index]}/></li>
      }
    </ul>
    <p class="odds">
      "{@possible.size} of these words can meet the budget"
      if @possible.any(choice => choice.fewest == 1) { ", and one needs only a single tube" }
      "."
    </p>
  </section>
}

view WordButton(index: Size, choice: Choice, draft: Sign) {
  live is_hopeless = judge(bench.night, choice, draft) is :hopeless

  <button
    class="plain word"
    class.hopeless={@is_hopeless}
    aria-pressed={index == bench.chosen}
    on.click={bench.choose(index)}
  >
    <b>{choice.word}</b>
    " "
    <small>
      if @is_hopeless { "needs {choice.fewest}" } else { {tubes(draft.tubes.size)} }
    </small>
  </button>
}
