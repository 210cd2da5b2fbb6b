import icons { Icon }
import site
import widgets/tooltips
import ./desk { Desk }
import ./gallery { Gallery }
import ./order { Order, Words }
import ./sax
import ./stage { Stage }

const config = site.Config { base: "./" }

view Page() {
  <div id="club" class="club dark">
    <header>
      <h1>"One Tube of " <em>"Neon"</em></h1>
      <p class="wide-only">
        "Slide the letters until they touch, and light the word with very few tubes."
      </p>
      <button
        class="ghost icon sound"
        aria-label={if sax.is_muted { "Turn the sound on" } else { "Turn the sound off" }}
        on.click={sax.toggle_mute()}
      >
        <Icon name={if sax.is_muted { icons.volume_x } else { icons.volume_2 }}/>
      </button>
    </header>
    <main>
      <Order/>
      <Stage/>
      <Desk/>
      <Words/>
      <Gallery/>
    </main>
    <tooltips.Tooltips/>
  </div>
}
