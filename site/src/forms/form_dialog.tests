// What has to hold of both forms, whichever fields they have.
import test_tabs { BrowserTab, css, open_tab }

with test_tabs

// Calls `try_field` for each text field of each form, in a browser of its own.
fn with_each_text_field(try_field: fn(BrowserTab, Text)) {
  for (record, fields) in [
    (
      "Parks Trust",
      [
        "Name",
        "Youngest age",
        "Oldest age",
        "Least hours a week",
        "Knows one of these languages",
        "Has one of these interests",
      ],
    ),
    ("Amara", ["Name", "Age", "Hours a week", "About them", "Languages", "Interests"]),
  ] {
    for field in fields {
      tab = open_tab("/", browser: "{record} {field}")
      tab.click("Edit {record}")
      expect tab.count(css("dialog input:not([type=checkbox]):not([type=hidden])")) == fields.size
      try_field(tab, field)
      tab.close()
    }
  }
}

test "whatever is typed in a field is either saved or complained of" {
  set_time_limit(120s)
  with_each_text_field((tab, field) => {
    tab.type(field, "Polish")
    tab.press("tab")
    tab.click("Save")
    is_saved = (tab.stored(:local, "runaround") else "").contains("Polish")
    expect is_saved != (tab.count(css("dialog .alert.danger")) == 1)
  })
}
