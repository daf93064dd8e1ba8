import test_tabs { css }
import ../browsing { open_with }
import ../rules/fixtures { day, harbor, james, julia, maya, move, plans }

with test_tabs

test "a bar and the needle are drawn at their dates" {
  // Today is March 1 in a test, so this shows the 100 days from February 19.
  tab = open_with([
    Person { ..julia, itinerary: plans([move(harbor, "2027-03-11", "2027-05-08")]) },
  ])
  tab.click("Envelopes")
  expect tab.texts(css(".ends span")) == ["Feb 19, 2027", "May 29, 2027"]
  expect tab.attribute(css(".bar"), "style") == "left: 20%; width: 59%;"
  expect tab.attribute(css(".needle"), "style") == "left: 20.5%;"
  tab.type("Day to test", "9999-12-31")
  expect tab.count(css(".needle")) == 0
}

test "a place has one color, on the timeline and on its pigeonhole" {
  tab = open_with([james, julia, maya])
  tab.click("Envelopes")
  expect tab.texts(css(".place-1")) == ["Box 212, Elm Hall", "Forwarded to Box 212, Elm Hall"]
}

test "the slider sets the day" {
  tab = open_with([james, julia, maya])
  tab.click("Envelopes")
  tab.type("Slide through the dates", "{day("2027-02-28")}")
  expect tab.value("Day to test") == "2027-02-28"
  expect tab.texts(css(".count")) == ["15", "5", "0", "2"]
}

test "the arrows step through the days on which something changes" {
  tab = open_with([james, julia, maya])
  tab.click("Envelopes")
  tab.click("Previous change")
  expect tab.value("Day to test") == "2027-02-01" and tab.is_disabled("Previous change")
  tab.click("Next change")
  tab.click("Next change")
  expect tab.value("Day to test") == "2027-06-01" and tab.is_disabled("Next change")
}
