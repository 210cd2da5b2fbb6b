import site
import ./bench
import ./stage { Stage }

const config = site.Config { base: "./" }

view Page() {
  <div class="club dark">
    <header><h1>"One Tube of Neon"</h1></header>
    <main>
      <Stage/>
      <p class="count">{bench.sign.tubes.size.with_noun("tube", "tubes")}</p>
      <button disabled={bench.sign.is_level()} on.click={bench.level()}>"Level"</button>
    </main>
  </div>
}
