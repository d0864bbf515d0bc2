// An election night desk, for working out what the uncounted ballots would have to do.
import site
import widgets/tooltips
import ./break_even { BreakEven }
import ./mixer { Mixer }
import ./scoreboard { Scoreboard }

const config = site.Config { base: "./" }

view Page() {
  <div>
    <header class="masthead dark">
      <h1>"What the " <em>"Uncounted"</em> " Must Do"</h1>
    </header>
    <main>
      <Scoreboard/>
      <div class="pair"><BreakEven/> <Mixer/></div>
    </main>
    <tooltips.Tooltips/>
  </div>
}
