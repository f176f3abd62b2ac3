// The main screen: how the city is doing, and the means to see why and to do better.
import icons { Icon }
import widgets/tabs
import ../map/city_map { CityMap }
import ../state/explorer { Panel }
import ../state/fixing
import ../state/records
import ../words
import ./crowd { Crowd }
import ./fix { FixPanel }
import ./follow { FollowPanel }
import ./limit { LimitSetting }

pub view Explore() {
  <div class="top">
    <Headline/>
    <Teaser/>
  </div>
  <LimitSetting/>
  <div class="stage">
    <CityMap/>
    <SidePanel/>
    <Crowd/>
  </div>
  <Rules/>
}

view Rules() {
  <dl class="rules">
    <div>
      <dt>"Who is placed"</dt>
      <dd>
        "An organization takes someone only if they meet every condition that it states. It sends everyone else to one other organization, or to none."
      </dd>
    </div>
    <div>
      <dt>"What a runaround is"</dt>
      <dd>
        "A trail ends as soon as it leads back to a door that has been tried, since the answers would only repeat."
      </dd>
    </div>
    <div>
      <dt>"Who gives up"</dt>
      <dd>
        "Each organization's no is one refusal. Someone who has reached their limit, and is sent to a door they haven't tried, gives up."
      </dd>
    </div>
    <div>
      <dt>"How a change is chosen"</dt>
      <dd>
        "Every possible referral is tried on every applicant. The best places the most people, after counting those who would lose a place."
      </dd>
    </div>
  </dl>
}

view Headline() {
  total = records.journeys.size
  circling = records.count_of(:runaround)
  gave_up = records.count_of(:gave_up)

  <hgroup class="headline">
    <h1>
      "{words.people(total)} offered to help. "
      if circling > 0 {
        <em data-outcome="runaround">"{circling} got the runaround."</em>
      } else if total > 0 and gave_up == 0 {
        <em data-outcome="placed">"Nobody got the runaround."</em>
      }
      if gave_up > 0 {
        if circling > 0 { " " }
        <em data-outcome="gave_up">"{gave_up} gave up."</em>
      }
    </h1>
    <p>
      "{records.count_of(:placed)} found a place, and {records.count_of(:dead_end)} hit a dead end. "
      "Pick anyone to see where they were sent, and why."
    </p>
  </hgroup>
}

view Teaser() {
  best = records.suggestions.first() else return

  fn show() {
    fixing.show_best()
    explorer.scroll_to_panel()
  }

  <button class="plain teaser" on.click={show()}>
    <Icon name={icons.lightbulb}/>
    <span>"One changed referral would place " <b>"{best.impact.net()} more"</b></span>
    <Icon name={icons.arrow_right}/>
  </button>
}

view SidePanel() {
  <aside class="panel">
    <span id="panel-top"></span>
    <tabs.Tabs
      id="panel"
      aria-label="Tools"
      items={Panel.all}
      selected={explorer.panel}
      on.select={explorer.show_panel(value)}
    >
      view label(panel) { {panel.label} }
    </tabs.Tabs>
    <tabs.Panel id="panel" class="tool">
      match explorer.panel {
        :follow => <FollowPanel/>
        :fix => <FixPanel/>
      }
    </tabs.Panel>
  </aside>
}
