// The main screen: how the city is doing, and the means to see why and to do better.
import icons { Icon }
import widgets/tabs
import ../map/city_map { CityMap }
import ../state/explorer { Panel }
import ../state/fixing
import ../state/records
import ../words
import ./crowd { Crowd }
import ./fix { FixPanel }
import ./follow { FollowPanel }

pub view Explore() {
  <div class="top">
    <Headline/>
    <Teaser/>
  </div>
  <div class="stage">
    <CityMap/>
    <SidePanel/>
    <Crowd/>
  </div>
}

view Headline() {
  total = records.journeys.size
  circling = records.count_of(:runaround)

  <hgroup class="headline">
    <h1>
      "{words.people(total)} offered to help. "
      if circling > 0 {
        <em data-outcome="runaround">"{circling} got the runaround."</em>
      } else if total > 0 {
        <em data-outcome="placed">"Nobody got the runaround."</em>
      }
    </h1>
    <p>
      "{records.count_of(:placed)} found a place, and {records.count_of(:dead_end)} hit a dead end. "
      "Pick anyone to see where they were sent, and why."
    </p>
  </hgroup>
}

view Teaser() {
  best = records.suggestions.first() else return

  fn show() {
    fixing.show_best()
    Window.scroll_into_view("panel-top")
  }

  <button class="plain teaser" on.click={show()}>
    <Icon name={icons.lightbulb}/>
    <span>"One changed referral would place " <b>"{best.impact.net()} more"</b></span>
    <Icon name={icons.arrow_right}/>
  </button>
}

view SidePanel() {
  <aside class="panel">
    <span id="panel-top"></span>
    <tabs.Tabs
      id="panel"
      aria-label="Tools"
      items={Panel.all}
      selected={explorer.panel}
      on.select={explorer.show_panel(value)}
    >
      view label(panel) { {panel.label} }
    </tabs.Tabs>
    <tabs.Panel id="panel" class="tool">
      match explorer.panel {
        :follow => <FollowPanel/>
        :fix => <FixPanel/>
      }
    </tabs.Panel>
  </aside>
}
