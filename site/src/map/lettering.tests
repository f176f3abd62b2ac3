import test_tabs { BrowserTab, css, open_tab }

with test_tabs

// Each pair of names or circles' captions that overlap, as the browser draws them.
fn clashes(tab: BrowserTab) -> List<(Text, Text)> {
  written = css(".door .label, .circle text")
  (texts, boxes) = (tab.texts(written), tab.bounding_boxes(written))
  var found = List<(Text, Text)>()
  for at, box in boxes {
    for earlier in 0..at {
      if box.overlaps(boxes[earlier]) { found.push((texts[earlier], texts[at])) }
    }
  }

  found
}

const newcomers: List<Text> = [
  "Community Kitchen", "Legal Aid Clinic", "Literacy Council", "Meals on Wheels",
  "Habitat Builders", "Crisis Helpline", "River Cleanup", "Library Friends", "Refugee Support",
  "Women's Shelter", "Sports for All", "Hospice Visitors",
]

test "on a full map, no name overlaps another, or a circle's count or caption" {
  set_time_limit(120s)
  tab = open_tab("/")
  tab.resize(1400, 900)
  tab.click("Organizations")
  for name in newcomers {
    tab.click("Add organization")
    tab.type("Name", name)
    tab.click("Save")
  }

  tab.click("Explore")
  expect tab.texts(css(".door .label")).size == 24
  expect tab.texts(css(".circle text")) == ["13 sent in circles", "9 sent in circles"]
  expect clashes(tab) == []
}
