import random
import test_tabs { BrowserTab, css, open_tab }
import ../forms/city_file { write_file }
import ../forms/organization_draft { OrganizationDraft }
import ../rules/applicant { ApplicantId }
import ../rules/city { City, most_organizations }
import ../rules/directory { Directory }
import ../rules/fixtures { aged, refer }
import ../rules/workbook { Workbook }
import ../sample { sample_city }

with test_tabs

// Each pair of names or circles' captions that overlap, as the browser draws them.
fn clashes(tab: BrowserTab) -> List<(Text, Text)> {
  written = css(".door .label, .circle text")
  (texts, boxes) = (tab.texts(written), tab.bounding_boxes(written))
  var found = List<(Text, Text)>()
  for at, box in boxes {
    for earlier in 0..at {
      if box.overlaps(boxes[earlier]) { found.push((texts[earlier], texts[at])) }
    }
  }

  found
}

const newcomers: List<Text> = [
  "Community Kitchen", "Legal Aid Clinic", "Literacy Council", "Meals on Wheels",
  "Habitat Builders", "Crisis Helpline", "River Cleanup", "Library Friends", "Refugee Support",
  "Women's Shelter", "Sports for All", "Hospice Visitors",
]

test "on a full map, no name overlaps another, or a circle's count or caption" {
  set_time_limit(120s)
  tab = open_tab("/")
  tab.resize(1400, 900)
  tab.click("Organizations")
  for name in newcomers {
    tab.click("Add organization")
    tab.type("Name", name)
    tab.click("Save")
  }

  tab.click("Explore")
  expect tab.texts(css(".door .label")).size == 24
  expect tab.texts(css(".circle text")) == ["13 sent in circles", "9 sent in circles"]
  expect clashes(tab) == []
}

const odd_names: List<Text> = [
  "WWWWWWWWWWWWWWWWWWWWWWWW",
  "mmmmmmmmmmmmmmmmmmmmmmmm",
  "COMMUNITY FOOD PROGRAM",
  "Little Lilies",
  "ЩЮЖШ Волонтерський центр",
  "шщюжы мфшщюжы мфшщюжы",
  "社区志愿者服务中心食物银行",
  "مركز المتطوعين في المدينة",
  "🍲🍲🍲🍲🍲🍲🍲🍲🍲🍲🍲",
  "Œuvre d'Émile @ 100%",
  "Go",
]

// A full map whose organizations refuse everyone, and refer to each other in rings of this size.
fn city_of_rings(ring: Int, seed: Int) -> City {
  var rng = random.new(seed), city = City(Directory())
  names = newcomers + odd_names
  for number in 0..most_organizations {
    name = "{names[rng.below(names.size)]} {number}"
    _ = OrganizationDraft { name, min_age: "99" }.save_in(edit city, ids_from: 0)
    city.put_applicant(ApplicantId(number), aged(number, first_stop: number))
  }

  var order = List.filled_by(most_organizations, at => at)
  rng.shuffle(edit order)
  for at, from in order {
    city.apply(refer(from, order[at - at % ring + (at + 1) % ring]))
  }

  city
}

test "whatever the names, the circles and the window, all the lettering shows and none overlaps" {
  set_time_limit(120s)
  ring = each(2, 3, 4, 8, 24)
  city = city_of_rings(ring, ring)
  tab = open_tab("/")
  tab.store(:local, "runaround", write_file(Workbook { city }))
  for width in [1400, 1024, 360] {
    tab.resize(width, 900)
    expect clashes(tab) == []
    expect tab.texts(css(".circle text"))
      == List.filled(most_organizations / ring, Text("{ring} sent in circles"))

    labels = tab.texts(css(".door .label"))
    for at, organization in city.directory.organizations.values() {
      start = labels[at].strip_suffix("…") else organization.name
      expect not start.is_blank() and organization.name.starts_with(start)
    }
  }
}

test "the sample's names are whole and clear of each other, in any window" {
  tab = open_tab("/")
  for width in [1400, 360] {
    tab.resize(width, 900)
    expect tab.texts(css(".door .label"))
      == sample_city().directory.organizations.map((_, it) => Text(it.name))
    expect clashes(tab) == []
  }
}

test "the lettering is larger just when the map is small" {
  tab = open_tab("/")
  for width in [360, 600, 620, 992, 1000, 1080, 1100, 1400] {
    tab.resize(width, 900)
    map = tab.bounding_box(css(".map"))
    name = tab.bounding_box(css(".label", text: "Food Bank"))
    expect (name.width / map.width > 0.1) == (map.width < 580.0)
  }
}
