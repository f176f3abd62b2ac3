import test_tabs { BrowserTab, css, open_tab, wait }
import ../forms/city_file { write_file }
import ../helpers { open_file, rename }
import ../rules/fixtures { city_of, door }
import ../sample { sample_book }

with test_tabs

fn open_own_city() -> BrowserTab {
  tab = open_tab("/")
  rename(tab, "Food Bank", "Our Pantry")
  tab
}

test "a slip onto a blank city, and then a reload, doesn't lose the coordinator's own" {
  tab = open_own_city()
  tab.click("More")
  tab.click("Start a blank city")
  tab.reload()
  expect tab.count(css(".door .label", text: "Our Pantry")) == 1
}

// Each way to put another city in this one's place.
type Way = blank | sample | file

fn switch_city(tab: BrowserTab, way: Way) {
  if way == :file {
    text = write_file(Workbook { city: city_of([door(20, none)], []) })
    open_file(tab, text)
  } else {
    tab.click("More")
    tab.click(if way == :blank { "Start a blank city" } else { "Go back to the sample city" })
  }
}

test "a city of one's own is replaced only after a yes, which can still be undone" {
  tab = open_own_city()
  way = each(Way.blank, :sample, :file)
  own = tab.stored(:local, "runaround")
  tab.reload()
  switch_city(tab, way)
  expect tab.stored(:local, "runaround") == own
  tab.click("Keep it")
  expect tab.stored(:local, "runaround") == own and tab.count(css(".toast")) == 0

  switch_city(tab, way)
  tab.click("Replace it")
  expect tab.stored(:local, "runaround") != own
  tab.click("Undo")
  expect tab.stored(:local, "runaround") == own
}

test "the sample and a blank city are replaced with no question" {
  tab = open_tab("/")
  switch_city(tab, :blank)
  switch_city(tab, :file)
  expect tab.texts(css(".row-name")) == ["Door 0"]
}

// Downloads the sample after an earlier version has saved it with this edit.
fn download_with(from: Str, to: Str) -> BrowserTab {
  tab = open_tab("/")
  tab.store(:local, "runaround", write_file(sample_book).replace(from, to))
  tab.click("More")
  tab.click("Download this city")
  tab
}

test "a download that won't open again says why" {
  expect download_with("Willa", "Amara").texts(css(".toast")) == [
    "This file won't open again. Two applicants are named “Amara”. Mend that, and download another. ×",
  ]
}

test "every download either opens again or comes with a warning that stays" {
  (from, to) = each(
    ("Willa", "Wanda"),
    ("Willa", "Amara"),
    ("City Museum", "Food Bank"),
    (`"max_age":70`, `"max_age":15`),
    (`["sign"]`, `[]`),
    (`["sign"]`, `["sign","sign"]`),
  )
  tab = download_with(from, to)
  wait(1m)
  text = tab.downloads()[0].text()
  if tab.count(css(".toast")) == 0 {
    expect read_file(text) succeeds
  } else {
    expect read_file(text) fails
  }
}
