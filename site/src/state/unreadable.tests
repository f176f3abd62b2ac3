import test_tabs { BrowserTab, css, open_tab }
import ../forms/city_file { write_file }
import ./records

with test_tabs

const in_warning = "Download it"
const under_more = "Download the city that couldn't be read"

fn download(tab: BrowserTab, button: Str) -> Text? {
  earlier = tab.downloads().size
  tab.click(button)
  tab.downloads().get(earlier).map(file => file.text())
}

// This is none if the menu has no such item.
fn offered_under_more(tab: BrowserTab) -> Text? {
  tab.click("More")
  if tab.is_visible(under_more) { return download(tab, under_more) else "no download" }
  tab.press("escape")
  none
}

test "a saved city that can't be read is offered by the warning, and then under More" {
  tab = open_tab("/")
  expect offered_under_more(tab) is none
  text = write_file(records.sample_book).replace(`"age":34`, `"age":340`)
  tab.store(:local, "runaround", text)
  tab.reload()
  expect tab.texts(css(".group[data-outcome=placed] h2")) == ["Placed 21"]
  expect download(tab, in_warning) == text

  tab.click(css(".teaser"))
  tab.click("Make this change")
  expect offered_under_more(tab) == text and not tab.is_visible(in_warning)
  tab.reload()
  expect tab.texts(css(".group[data-outcome=placed] h2")) == ["Placed 29"]
  expect offered_under_more(tab) == text
}
