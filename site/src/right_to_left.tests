// Names in Arabic or Hebrew, on a page that reads from left to right.
import test_tabs { BrowserTab, css, open_tab }
import ./forms/city_file { write_file }
import ./helpers { rename, set_limit_to }
import ./rules/applicant { OrganizationId }
import ./rules/directory { Organization }
import ./rules/fixtures { city_of, door, refer }
import ./rules/workbook { Workbook }
import ./sample { sample_book }

with test_tabs

fn expect_left_of(tab: BrowserTab, row: Str, left: Str, right: Str) {
  (from, to) =
    (tab.bounding_box(css("{row} *", text: left)), tab.bounding_box(css("{row} *", text: right)))
  expect from.x + from.width < to.x
}

test "the organization that refers stands on the left, and its name is saved as typed" {
  set_time_limit(120s)
  (from, to) = each(("بنك الطعام", "فيلق الشباب"), ("בנק המזון", "חיל הנוער"))
  tab = open_tab("/")
  rename(tab, "Food Bank", from)
  rename(tab, "Youth Corps", to)
  tab.click("Fix a referral")
  expect_left_of(tab, ".alternatives li:first-child", from, to)

  // An option can hold no markup. U+200E is an unseen letter that reads from left to right.
  expect tab.texts(css(".pair option")).has("{to}\u{200e} (+10 −2)")
  tab.click("Make this change")
  expect_left_of(tab, ".log li", from, to)

  tab.click("More")
  tab.click("Download this city")
  file = tab.downloads()[0].text()
  expect [from, to].all(name => file.contains("\"name\":\"{name}\""))
  expect file.contains("\"from\":\"{from}\",\"was\":\"Reading Buddies\",\"to\":\"{to}\"")
  expect tab.stored(:local, "runaround") == file
}

fn hebrew_word(number: Int) -> Text {
  letters = "א ב ג ד ה ו ז ח".split(' ').list()
  "ש{letters[number / 8]}{letters[number % 8]}"
}

// The sample, with one Hebrew word for each name.
fn in_hebrew() -> Text {
  city = sample_book.city
  names = city.directory.organizations.map((_, it) => Text(it.name))
    + city.applicants.map((_, it) => Text(it.name))
  var text = write_file(sample_book)
  for at, name in names { text = text.replace("\"{name}\"", "\"{hebrew_word(at)}\"") }
  text
}

// A browser draws a number or another such name on the wrong side of a Hebrew one, unless a letter
// that reads from left to right comes between them.
fn is_drawn_in_order(text: Str) -> Bool {
  var is_after_name = false, is_in_name = false
  for letter in text.chars {
    is_hebrew = letter is 'א'..='ת'
    if is_after_name and (letter.is_digit() or (is_hebrew and not is_in_name)) { return false }
    if letter is 'a'..='z' | 'A'..='Z' | '\u{200e}' { is_after_name = false }
    if is_hebrew { is_after_name = true }
    is_in_name = is_hebrew
  }

  true
}

fn expect_all_in_order(tab: BrowserTab) {
  texts = tab.texts(css("h1, h2, h3, p, dd, td, small, option, .refusal, .toast"))
  expect texts.filter(it => not is_drawn_in_order(it)) == []
}

test "with every name in Hebrew, no name or number changes sides on any screen" {
  set_time_limit(120s)
  tab = open_tab("/")
  tab.store(:local, "runaround", in_hebrew())
  set_limit_to(tab, "3 refusals")
  for _ in 0..48 {
    expect_all_in_order(tab)
    tab.press_in("Next applicant", "enter")
  }

  for target in [
    css(".teaser"),
    "Make this change",
    css(".log button"),
    "Applicants",
    "Organizations",
    "Edit {hebrew_word(10)}",
    "Remove",
    "Remove it",
  ] {
    tab.press_in(target, "enter")
    expect_all_in_order(tab)
  }
}

test "each row's names stand in order, whichever way they read and however they begin or end" {
  set_time_limit(120s)
  names: List<Text> = ["بنك 24", "4H חיל", "(בנק)", "١٢٣", "Bank", "Al بنك", "\u{202b}חיל"]
  var book = Workbook { city: city_of(List.filled(names.size, door(20, none)), []) }
  for at, name in names {
    id = OrganizationId(at)
    book.city.put_organization(id, Organization { ..book.city.directory.at(id), name })
  }

  for from in 0..names.size {
    for to in 0..names.size {
      if from != to { book.make_change(refer(from, to)) }
    }
  }

  tab = open_tab("/")
  tab.store(:local, "runaround", write_file(book))
  tab.click("Fix a referral")
  for at, entry in book.log {
    expect_left_of(tab, ".log li:nth-child({at + 1})", entry.from, entry.to)
  }
}
