// Ending the Runaround: follows would-be volunteers through a city's referrals.
import icons { Icon }
import widgets/tooltips
import ./views/explore { Explore }

view Page() {
  <div class="app">
    <header class="bar">
      <span class="title"><Icon name={icons.route}/>"Ending the Runaround"</span>
    </header>
    <main class="screen"><Explore/></main>
    <tooltips.Tooltips/>
  </div>
}
