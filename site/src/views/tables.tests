import test_tabs { css, open_tab }

with test_tabs

test "the directory gives each organization's conditions, referral and counts" {
  tab = open_tab("/")
  tab.click("Organizations")
  expect tab.count(css("tbody .row-name")) == 12
  expect tab.texts(css("tbody tr:first-child .sentence"))
    == ["18 or over", "English or Spanish", "weekdays", "food", "Reading Buddies", "2", "16"]
  expect tab.texts(css("tbody tr:last-child .sentence")) == [
    "16 or over",
    "English, French or Sign language",
    "3 hours a week",
    "the arts",
    "Nowhere",
    "2",
    "5",
  ]
}

test "the applicants' table gives each one's details, and leads to their trail" {
  tab = open_tab("/")
  tab.click("Applicants")
  expect tab.texts(css("tbody tr:first-child .sentence")) == [
    "34",
    "English",
    "evenings and weekends, 3 hours a week",
    "repairs and the outdoors",
    "Senior Center",
    "Never (the city's)",
    "4",
  ]
  tab.click("Placed: follow Idris")
  expect tab.texts(css(".ending h3")) == ["Placed at Food Bank"]
}

test "an organization's icon isn't cut off by its cell" {
  tab = open_tab("/")
  tab.resize(1400, 900)
  tab.click("Organizations")
  cell = "tbody tr:first-child > :first-child"
  expect tab.bounding_box(css("{cell} svg")).x >= tab.bounding_box(css(cell)).x
}

test "no icon, mark or button in either table sticks out of its cell, at any width" {
  set_time_limit(120s)
  tab = open_tab("/")
  tab.resize(each(1400, 800, 360), 900)
  for screen in ["Organizations", "Applicants"] {
    tab.click(screen)
    cells = tab.bounding_boxes(css("tbody tr > *"))
    for part in tab.bounding_boxes(css("tbody :is(svg, .mark, button)")) {
      expect cells.any(cell => {
        cell.x <= part.x
          and part.x + part.width <= cell.x + cell.width + 0.1
          and cell.y <= part.y
          and part.y + part.height <= cell.y + cell.height + 0.1
      })
    }
  }
}
