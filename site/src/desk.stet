// The strip under the picture: the tubes that are in use, the bender's advice, and the buttons.
import icons { Icon }
import ./bench
import ./glass { gas }
import ./show
import ./verdict { advice, applause, describe_hint, describe_tube, tubes }

pub view Desk() {
  live message = match show.power {
    :off => match bench.aid {
      :nothing => advice(bench.verdict, bench.sign, bench.night.budget())
      :hint(hint) => describe_hint(hint, bench.sign)
      :tracing(tube) => describe_tube(tube, bench.sign)
    }
    :playing => "The saxophone takes one breath for each tube…"
    :on => applause(bench.verdict, bench.sign, bench.night.budget())
  }

  <section class="desk" aria-label="Workbench">
    <Tally count={bench.sign.tubes.size} budget={bench.night.budget()}/>
    <div class="buttons">
      <button
        class="ghost"
        disabled={bench.verdict is :hopeless | :perfect}
        on.click={bench.ask_for_hint()}
      >
        <Icon name={icons.lightbulb}/>
        "Hint"
      </button>
      <button class="ghost" disabled={bench.sign.is_level()} on.click={bench.level()}>
        <Icon name={icons.rotate_ccw}/>
        "Level"
      </button>
      <button
        class="primary"
        disabled={not bench.night.accepts(bench.sign)}
        on.click={bench.light()}
      >
        <Icon name={icons.music}/>
        if show.power is :off { "Light it" } else { "Play again" }
      </button>
    </div>
    <p class="advice" role="status">{@message}</p>
  </section>
}

// The rack has a slot for each tube in the budget, and the rest stand outside it.
view Tally(count: Int, budget: Int) {
  <div class="tally" class.within={count <= budget}>
    <p><strong class="count">{tubes(count)}</strong> <small>"budget {budget}"</small></p>
    <div class="rack">
      for index in 0..budget {
        if index < count { <Rod index={index}/> } else { <span class="rod spare"></span> }
      }
    </div>
    <div class="excess">
      for index in budget..count { <Rod index={index}/> }
    </div>
  </div>
}

view Rod(index: Int) {
  <button
    class="plain rod {gas(index)}"
    aria-label="Trace tube {index + 1}"
    data-tip="Trace tube {index + 1}"
    aria-pressed={bench.aid == :tracing(index)}
    on.click={bench.toggle_tracing(index)}
  ></button>
}
