import test_tabs { css, open_tab }

with test_tabs

test "the page opens on the totals, and on a runaround with each reason for refusal" {
  tab = open_tab("/")
  expect tab.texts(css("h1")) == ["48 people offered to help. 22 got the runaround."]
  expect tab.has_text(css(".headline"), "21 found a place, and 5 hit a dead end.")
  expect tab.texts(css(".profile h2")) == ["Amara, 34"]
  expect tab.texts(css(".fact dd")) == [
    "English",
    "repairs and the outdoors",
    "evenings and weekends",
    "3 hours a week",
    "Never gives up (the city's setting)",
  ]
  expect tab.texts(css(".stop h3"))
    == ["Senior Center", "Food Bank", "Reading Buddies", "Hospital Friends"]
  expect tab.texts(css(".stop:nth-child(2) .refusal")) == [
    "Needs weekdays. Amara is free evenings and weekends.",
    "Needs an interest in food. Amara chose repairs and the outdoors.",
  ]
  expect tab.texts(css(".ending h3")) == ["Runaround: back to Food Bank"]
  expect tab.texts(css(".ending p"))
    == ["Amara has been there already. Parks Trust and Repair Café would have said yes."]
}

test "someone who is placed is shown the conditions that they met" {
  tab = open_tab("/")
  tab.click("Kenji")
  expect tab.texts(css(".stop h3")) == ["Animal Rescue", "Parks Trust"]
  expect tab.texts(css(".met"))
    == ["Meets: age 16 to 70", "Meets: weekends", "Meets: an interest in the outdoors"]
  expect tab.texts(css(".ending h3")) == ["Placed at Parks Trust"]
  expect tab.texts(css(".ending p")) == ["Kenji meets every condition there, after 1 refusal."]
}

test "a dead end is told apart from someone whom nobody accepts" {
  tab = open_tab("/")
  tab.click("Vera")
  expect tab.texts(css(".ending h3")) == ["Dead end at City Museum"]
  expect tab.texts(css(".ending p")) == ["It refers nobody. Reading Buddies would have said yes."]
  tab.click("Greta")
  expect tab.texts(css(".stop:first-child .refusal")) == ["Needs age 16 to 70. Greta is 74."]
  expect tab.has_text(css(".ending"), "No organization accepts Greta, so no referral can help.")
}

test "the crowd is grouped by outcome" {
  tab = open_tab("/")
  expect tab.texts(css(".group h2"))
    == ["Placed 21", "Sent in circles 22", "Dead end 5", "Gave up 0"]
  expect tab.texts(css(".group[data-outcome=dead_end] button"))
    == ["Vera", "Arjun", "Omar", "Ravi", "Tomás"]
}

test "an applicant can be found by typing, without the accents" {
  tab = open_tab("/")
  tab.type("Find an applicant", "lucia")
  tab.press("enter")
  expect tab.texts(css(".profile h2")) == ["Lucía, 17"] and tab.value("Find an applicant") == ""
  tab.type("Find an applicant", "nobody")
  tab.press("enter")
  expect tab.texts(css(".profile h2")) == ["Lucía, 17"]
}

test "the arrows go through the applicants, and wrap round" {
  tab = open_tab("/")
  tab.click("Previous applicant")
  expect tab.texts(css(".profile h2")) == ["Willa, 18"]
  tab.click("Next applicant")
  tab.click("Next applicant")
  expect tab.texts(css(".profile h2")) == ["Bao, 68"]
}
