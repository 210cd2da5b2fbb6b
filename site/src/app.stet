import icons { Icon }
import router
import site
import widgets/dialog
import widgets/shortcuts
import widgets/toasts
import widgets/tooltips
import ./arrival
import ./bench
import ./consent
import ./desk { Desk }
import ./display
import ./gallery { Gallery }
import ./glass { mood }
import ./hand
import ./help { Help }
import ./jig
import ./night { Night }
import ./order { Order, Words }
import ./saves
import ./sax
import ./share { BrowserCopier, Copier }
import ./show
import ./stage { Stage }
import ./wall

const config = site.Config { base: "./" }

with Copier = BrowserCopier {}

// No handler starts a solo, or switches the sign on, unless a night has accepted a sign. For a
// solo, it's the sign that's played.
claim before show.play(played) { Night.accepts(_, played) returned true }
claim before show.switch_on() { Night.accepts(_, _) returned true }

// No handler puts a card's or a link's sign on the wall unless it has looked for better work on
// that word and found none, or has asked and been told yes.
claim before bench.put_up(offer) {
  consent.better_work(offer) returned none or dialog.confirm returned true
}

claim never uses wall.hang_offer except [bench.put_up]

// No handler ends a word's work because its sign is in the gallery, or drops its bending because
// its letters have moved, unless it has asked whether a save failed and heard that it didn't.
claim before saves.delete_sketch_at_these_heights(_, _) { saves.is_album_saved() returned true }
claim before saves.delete_sketch(_, _) { saves.is_album_saved() returned true }
claim before saves.delete_finished_bending(_, _) { saves.is_album_saved() returned true }

claim before saves.delete_bending_at_other_heights(_, _) {
  saves.are_sketches_saved() returned true
}

type Shortcut = light | bend | undo | hint | help

const commands = [
  shortcuts.Command { id: Shortcut.light, label: "Light the sign", keys: "l" },
  shortcuts.Command { id: Shortcut.bend, label: "Bend it by hand", keys: "b" },
  shortcuts.Command { id: Shortcut.undo, label: "Take back a run", keys: "u" },
  shortcuts.Command { id: Shortcut.hint, label: "Ask for a hint", keys: "h" },
  shortcuts.Command { id: Shortcut.help, label: "How to play", keys: "?" },
]

var listener = shortcuts.Listener()
var is_helping = false

task follow_address {
  restart on router.url

  arrival.open_address()
}

fn run(shortcut: Shortcut) {
  match shortcut {
    :light => bench.light()
    :bend => jig.begin()
    :undo => jig.undo()
    :hint => if hand.work is none { display.ask_for_hint() } else { jig.hint() }
    :help => @is_helping = true
  }
}

view Page() {
  <div
    id="club"
    class="club dark {mood(wall.night.number)}"
    on.keydown={if @listener.press(event, commands) is some(id) { run(id) }}
    on.keydown.escape={jig.leave()}
  >
    <Masthead/>
    <main>
      <Order/>
      <div id="workshop" class="workshop">
        <Stage/>
        <Desk/>
      </div>
      <Words/>
      <Gallery/>
    </main>
    if @is_helping {
      <Help on.close={@is_helping = false}><shortcuts.Sheet commands={commands}/></Help>
    }
    <dialog.ConfirmDialog/>
    <toasts.ToastList/>
    <tooltips.Tooltips/>
  </div>
}

view Masthead() {
  live sound_label = if sax.is_muted { "Turn the sound on" } else { "Turn the sound off" }

  <header>
    <h1>"One Tube of " <em>"Neon"</em></h1>
    <p>"Slide the letters until they touch, and light the word with very few tubes."</p>
    <div class="tools">
      <button class="ghost" aria-label="How to play" on.click={@is_helping = true}>
        <Icon name={icons.circle_question_mark}/>
        <span class="wide-only">"How to play"</span>
      </button>
      <button
        class="ghost icon"
        aria-label={@sound_label}
        data-tip={@sound_label}
        on.click={sax.toggle_mute()}
      >
        <Icon name={if sax.is_muted { icons.volume_x } else { icons.volume_2 }}/>
      </button>
    </div>
  </header>
}
