// What an open form does when another tab removes the organization that it has chosen.
import test_tabs { BrowserTab, css, open_tab }
import ../helpers { add_organization, complaint_on_saving, open_file, placed, rename }
import ../rules/fixtures { city_of, door }
import ../rules/workbook { Workbook }
import ./city_file { write_file }

with test_tabs

const referral = "Sends everyone else to"
const first_stop = "Asks first at"
const no_referral = "The organization that it referred to has gone. Choose another."
const no_first_stop = "Choose where they ask first."

fn remove(tab: BrowserTab, name: Str) {
  tab.click("Organizations")
  tab.click("Edit {name}")
  tab.click("Remove")
  if tab.is_visible("Remove it") { tab.click("Remove it") }
}

fn chosen(tab: BrowserTab) -> Text {
  option = css("dialog option[value='{tab.value(css("dialog select"))}']")
  tab.texts(option).join("")
}

test "a referral that was chosen doesn't pass to the next organization that's added" {
  (tab, other) = (open_tab("/"), open_tab("/"))
  tab.click("Edit Seed Garden")
  tab.type(referral, "Night Shelter")
  remove(other, "Night Shelter")
  add_organization(other, "Chess Club")
  expect chosen(tab) != "Chess Club"
  expect complaint_on_saving(tab) == no_referral and placed(tab) == 20
  tab.type(referral, "Chess Club")
  expect chosen(tab) == "Chess Club"
  expect complaint_on_saving(tab) == "" and placed(tab) == 29
}

test "nor does the first stop that a form opened with, and what was typed stays" {
  (tab, other) = (open_tab("/"), open_tab("/"))
  tab.click("Edit Amara")
  tab.type("Age", "35")
  remove(other, "Senior Center")
  add_organization(other, "Chess Club")
  expect complaint_on_saving(tab) == no_first_stop
  expect tab.value("Age") == "35" and placed(tab) == 19
  tab.type(first_stop, "Chess Club")
  expect complaint_on_saving(tab) == "" and placed(tab) == 20
}

// Each way for a form to come by its choice.
table Choosing      | form: Str       | field: Str | choice: Str     | is_picked: Bool | complaint: Str {
  picked_referral   | "Seed Garden"   | referral   | "Night Shelter" | true            | no_referral
  opened_referral   | "Night Shelter" | referral   | "City Museum"   | false           | no_referral
  picked_first_stop | "Amara"         | first_stop | "Night Shelter" | true            | no_first_stop
  opened_first_stop | "Amara"         | first_stop | "Senior Center" | false           | no_first_stop
}

// Each way for another tab to put a different organization where that one was.
type Swap = stranger | namesake | renamed_to_it | another_city

fn swap(tab: BrowserTab, name: Str, way: Swap) {
  if way == :another_city {
    open_file(tab, write_file(Workbook { city: city_of(List.filled(12, door(20, none)), []) }))
    return
  }

  remove(tab, name)
  add_organization(tab, if way == :namesake { name } else { "Chess Club" })
  if way == :renamed_to_it { rename(tab, "Chess Club", name) }
}

test "no form saves an organization that took its choice's place, even if it saw only the end" {
  set_time_limit(120s)
  it = Choosing.all[each(0..Choosing.all.size)]
  is_frozen = each(false, true)
  tab = open_tab("/")
  other = open_tab("/", browser: if is_frozen { "elsewhere" } else { "tab" })
  tab.click("Edit {it.form}")
  if it.is_picked { tab.type(it.field, it.choice) }
  expect chosen(tab) == it.choice
  swap(other, it.choice, Swap.all[each(0..Swap.all.size)])
  theirs = other.stored(:local, "runaround")
  if is_frozen { tab.store(:local, "runaround", theirs) }

  expect complaint_on_saving(tab) == it.complaint and tab.stored(:local, "runaround") == theirs
  expect not ["Nowhere", "Chess Club", it.choice].has(chosen(tab))
}

test "nor one that took the place of a choice whose adding was undone" {
  (tab, other) = (open_tab("/"), open_tab("/"))
  add_organization(other, "Chess Club")
  tab.click("Edit Seed Garden")
  tab.type(referral, "Chess Club")
  other.click("Undo")
  add_organization(other, each("Chess Club", "Choir"))
  expect complaint_on_saving(tab) == no_referral
}

test "a choice that was only renamed has to be chosen again, and the record hasn't changed" {
  (tab, other) = (open_tab("/"), open_tab("/"))
  tab.click("Edit Amara")
  rename(other, "Senior Center", "Elders")
  expect chosen(tab) == "Choose another…" and tab.count(css(".stale")) == 0
  expect complaint_on_saving(tab) == no_first_stop
  tab.type(first_stop, "Elders")
  expect complaint_on_saving(tab) == "" and placed(tab) == 21
}

test "a referral that has gone can be changed to Nowhere" {
  (tab, other) = (open_tab("/"), open_tab("/"))
  tab.click("Edit Night Shelter")
  remove(other, "City Museum")
  expect complaint_on_saving(tab) == no_referral
  tab.type(referral, "Nowhere")
  expect complaint_on_saving(tab) == "" and tab.count(css("dialog")) == 0
}

test "a form doesn't take a namesake for the record that it was opened on" {
  (tab, other) = (open_tab("/"), open_tab("/"))
  name = each("Night Shelter", "Amara")
  tab.click("Edit {name}")
  if name == "Amara" {
    for target in ["Edit Amara", "Remove", "Applicants", "Add applicant", "weekdays"] {
      other.click(target)
    }

    for (field, typed) in [
      ("Name", "Amara"),
      ("Age", "70"),
      ("Hours a week", "1"),
      (first_stop, "Food Bank"),
      ("Languages", "Hindi"),
    ] {
      other.type(field, typed)
    }

    other.press("enter")
    other.click("Save")
  } else {
    swap(other, name, :namesake)
  }

  expect not tab.is_visible("Remove")
  expect complaint_on_saving(tab) == "The name “{name}” is taken."
}
