// Every sign that has been lit, on any night.
import ./album { Entry }
import ./bench
import ./consent { may_replace_work }
import ./glass { Portrait, mood }
import ./offer { Offer }
import ./saves
import ./stage
import ./verdict { tubes }

// The glow is costly to paint, so older signs wait until they're asked for.
const signs_at_a_time = 12

pub view Gallery() {
  var shown = signs_at_a_time

  // The one extra tells whether there are older signs.
  live entries = saves.album.lit(@shown + 1)

  <section class="gallery">
    <h2>"Your signs"</h2>
    if saves.is_album_unreadable {
      <p>"The signs that this browser had saved can’t be read."</p>
    } else if @entries.is_empty() {
      <p>"Each sign that you light will hang here."</p>
    } else {
      <ul>
        for index, entry in @entries if index < @shown key index { <li><Card entry={entry}/></li> }
      </ul>
    }
    if @entries.size > @shown {
      <button class="more" on.click={@shown += signs_at_a_time}>"Show older signs"</button>
    }
  </section>
}

view Card(entry: Entry) {
  live sign = entry.sign()

  <button
    class="plain keepsake {mood(entry.night)}"
    class.single={@sign.tubes.size == 1}
    on.click={put_on_wall(entry)}
  >
    <Portrait sign={@sign}/>
    <span class="caption">
      <b>{entry.word}</b>
      " "
      <span>
        "Night {entry.night} · {tubes(@sign.tubes.size)}"
        if @sign.is_by_hand { " · " <span class="by-hand">"by hand"</span> }
      </span>
    </span>
  </button>
}

action put_on_wall(entry: Entry) {
  skip if running

  offer = Offer { source: :gallery, night: entry.night, sign: entry.sign() }
  if not await may_replace_work(offer) { return }
  bench.put_up(offer)
  Window.scroll_to("club")
  stage.bring_into_sight()
}
