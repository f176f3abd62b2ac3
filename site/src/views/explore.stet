// The main screen: how the city is doing, and the means to see why.
import ../map/city_map { CityMap }
import ../rules/survey { Outcome }
import ../state/records
import ../words
import ./crowd { Crowd }
import ./follow { FollowPanel }

pub view Explore() {
  <Headline/>
  <div class="stage">
    <CityMap/>
    <aside class="panel">
      <span id="panel-top"></span>
      <FollowPanel/>
    </aside>
    <Crowd/>
  </div>
}

fn count_of(outcome: Outcome) -> Int { records.journeys.count(it => it.outcome() == outcome) }

view Headline() {
  total = records.journeys.size
  (placed, circling, stuck) = (count_of(:placed), count_of(:runaround), count_of(:dead_end))

  <hgroup class="headline">
    <h1>
      "{words.people(total)} offered to help. "
      if circling > 0 {
        <em data-outcome="runaround">"{circling} got the runaround."</em>
      } else if total > 0 {
        <em data-outcome="placed">"Nobody got the runaround."</em>
      }
    </h1>
    <p>
      "{placed} found a place, and {stuck} hit a dead end. Pick anyone to see where they were sent, and why."
    </p>
  </hgroup>
}
