// What has to hold of both forms, whichever fields they have.
import test_tabs { css, open_tab }

with test_tabs

const text_fields: List<(Text, List<Text>)> = [
  (
    "Parks Trust",
    [
      "Name",
      "Youngest age",
      "Oldest age",
      "Least hours a week",
      "Knows one of these languages",
      "Has one of these interests",
    ],
  ),
  (
    "Amara",
    [
      "Name",
      "Age",
      "Hours a week",
      "About them",
      "Languages",
      "Interests",
      "Gives up after this many refusals",
    ],
  ),
]

test "whatever is typed in a field is either saved or complained of" {
  set_time_limit(120s)
  tab = open_tab("/")
  for (record, fields) in text_fields {
    for field in fields {
      tab.click("Edit {record}")
      expect tab.count(css("dialog input:not([type=checkbox]):not([type=hidden])")) == fields.size
      tab.type(field, "Polish")
      tab.press("tab")
      tab.click("Save")
      is_saved = (tab.stored(:local, "runaround") else "").contains("Polish")
      expect is_saved != (tab.count(css("dialog .alert.danger")) == 1)
      tab.click(if is_saved { "Undo" } else { "Cancel" })
    }
  }
}

test "a list's words stop the form for just as long as they show" {
  set_time_limit(120s)
  tab = open_tab("/")
  tab.click("Edit Amara")
  tab.type("Languages", "Span")
  step = each("click", "enter", "escape", "clear")
  match step {
    "click" => tab.click(css("[role=option]", text: "Spanish"))
    "clear" => tab.type("Languages", "")
    else => tab.press(step)
  }

  // Escape only closes the list.
  expect tab.value("Languages") == if step == "escape" { "Span" } else { "" }
  tab.click("Save")
  expect tab.count(css("dialog")) == if step == "escape" { 1 } else { 0 }
}

test "a reload asks before it throws away a half-filled form" {
  tab = open_tab("/")
  tab.click("Make up an applicant")
  tab.type("Name", "Yara")
  tab.reload()
  expect tab.browser_messages() == ["Leave site?"]
}
