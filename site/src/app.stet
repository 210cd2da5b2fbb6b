import site
import ./desk { Desk }
import ./order { Order, Words }
import ./stage { Stage }

const config = site.Config { base: "./" }

view Page() {
  <div class="club dark">
    <header>
      <h1>"One Tube of " <em>"Neon"</em></h1>
      <p class="wide-only">
        "Slide the letters until they touch, and light the word with very few tubes."
      </p>
    </header>
    <main>
      <Order/>
      <Stage/>
      <Desk/>
      <Words/>
    </main>
  </div>
}
