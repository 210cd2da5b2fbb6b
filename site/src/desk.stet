// The strip under the picture: the tubes that are in use, the bender's advice, and the buttons.
import icons { Icon }
import ./bench
import ./bending { Bending }
import ./directions { count_runs, name_tube, prompt, recount }
import ./display
import ./glass { gas }
import ./hand
import ./jig
import ./letters
import ./share { Share }
import ./show
import ./verdict { advice, applause, describe_hint, describe_tube, tubes }
import ./wall

pub view Desk() {
  live message = match show.power {
    :off => match display.aid {
      :nothing => advice(wall.verdict, wall.sign, wall.night.budget())
      :hint(hint) => describe_hint(hint, wall.sign)
      :tracing(tube) => describe_tube(tube, wall.sign)
    }
    :playing => "The saxophone takes one breath for each tube…"
    :on => applause(wall.verdict, wall.sign, wall.night.budget())
  }

  <section class="desk" aria-label="Workbench">
    if hand.work is some(work) {
      <Progress work={work}/>
      <BendingButtons work={work}/>
    } else {
      <Tally count={wall.sign.tubes.size} budget={wall.night.budget()}/>
      <Buttons/>
    }
    <p class="advice" role="status">
      if hand.work is some(work) {
        <span class="sr-only">"{recount(work, hand.news)} "</span>
        <span class="prompt">{prompt(work, hand.news)}</span>
      } else {
        {@message}
      }
    </p>
  </section>
}

view Buttons() {
  live is_over_budget = not wall.night.accepts(wall.sign)

  <div class="buttons">
    <button
      class="ghost"
      disabled={wall.verdict is :hopeless | :perfect}
      on.click={display.ask_for_hint()}
    >
      <Icon name={icons.lightbulb}/>
      "Hint"
    </button>
    <button class="ghost" disabled={wall.sign.is_level()} on.click={letters.level()}>
      <Icon name={icons.rotate_ccw}/>
      "Level"
    </button>
    <button id="bend" class="second" disabled={@is_over_budget} on.click={jig.begin()}>
      <Icon name={icons.flame}/>
      "Bend it"
    </button>
    <button id="light" class="primary" disabled={@is_over_budget} on.click={bench.light()}>
      <Icon name={icons.music}/>
      if show.power is :off { "Light it" } else { "Play again" }
    </button>
  </div>
}

// A button that was disabled by its own press would lose the focus, so these only say that they
// are.
view BendingButtons(work: Bending) {
  <div class="buttons">
    <button class="ghost" on.click={jig.hint()}><Icon name={icons.lightbulb}/> "Hint"</button>
    <button class="ghost" aria-disabled={work.is_untouched()} on.click={hand.start_over()}>
      <Icon name={icons.rotate_ccw}/>
      "Start over"
    </button>
    <button id="undo" class="ghost" aria-disabled={work.laid.is_empty()} on.click={hand.undo()}>
      <Icon name={icons.undo_2}/>
      "Undo"
    </button>
    <button class="second" on.click={jig.leave()}><Icon name={icons.x}/> "Leave"</button>
  </div>
}

view Progress(work: Bending) {
  <div class="tally progress">
    <p>
      <strong class="count {gas(work.tube_number() - 1)}">{name_tube(work)}</strong>
      " "
      <small>"{count_runs(work.bare.size)} bare"</small>
    </p>
  </div>
}

// The rack has a slot for each tube in the budget, and the rest stand outside it.
view Tally(count: Int, budget: Int) {
  <div class="tally" class.within={count <= budget}>
    <p><strong class="count">{tubes(count)}</strong> <small>"budget {budget}"</small></p>
    <div class="rack">
      for index in 0..budget {
        if index < count { <Rod index={index}/> } else { <span class="rod spare"></span> }
      }
    </div>
    <div class="excess">
      for index in budget..count { <Rod index={index}/> }
    </div>

    // Back can change the night behind the dialog, and the key then closes it.
    if show.power is :on {
      <Share key={wall.night.number} night={wall.night.number} sign={wall.sign}/>
    }
  </div>
}

view Rod(index: Int) {
  <button
    class="plain rod {gas(index)}"
    aria-label="Trace tube {index + 1}"
    data-tip="Trace tube {index + 1}"
    aria-pressed={display.aid == :tracing(index)}
    on.click={display.toggle_tracing(index)}
  ></button>
}
