import json
import test_tabs { css, open_tab, wait }
import ./browsing { choose, open_example, open_with, test_line }
import ./rules/fixtures { household_of, james, julia, maya }
import ./rules/person { Names, Person }

with test_tabs

test "people are listed on their own side, with their names and dates" {
  tab = open_with([james, julia, maya])
  expect tab.texts(css(".staying h3")) == ["James Okafor"]
  expect tab.texts(css(".leaving h3")) == ["Julia Anne Okafor", "Maya Okafor"]
  expect tab.texts(css(".leaving dd")) == ["Mrs.", "Brandt", "Okafor & Sons"]
  expect tab.texts(css(".move span")) == ["From Mar 1, 2027", "Feb 1, 2027 through May 31, 2027"]
}

test "the example in README.md runs as it's shown" {
  set_time_limit(120s)
  tab = open_example("Household")
  expect tab.texts(css(".leaving h3")) == ["Julia Okafor", "Maya Rose Okafor"]
  expect tab.texts(css(".staying h3")) == ["James Okafor", "Milo Tobias Okafor"]

  tab.click("Choices")
  expect tab.texts(css(".summary h2")) == ["9 of 9 names still to settle"]
  expect tab.texts(css(".question :is(.addressee, .meaning p)"))[..2]
    == ["J. Okafor", "It could be for James Okafor (staying) or Julia Okafor (leaving)."]
  choose(tab, "J. Okafor", "Forward with Julia Okafor")
  tab.click("Leave the rest at the old address")
  expect tab.texts(css(".summary h2")) == ["Every name is settled"]

  tab.click("Get the application")
  expect tab.texts(css(".verdict h2")) == ["Ready to sign"]
  forwarding = tab.texts(css(".instruction:nth-of-type(1) :is(li, .route strong)"))
  expect forwarding.has("J. Okafor ★") and forwarding.last() == "8 Harbor Row, Portland, ME 04101"
  expect tab.texts(css(".stayers .entry:has(.consent) :is(strong, .consent .typed)"))
    == ["James Okafor", "J. Okafor"]
  expect not tab.is_disabled("Print the application and card")
}

test "the form outlasts a reload, but another tab doesn't see it" {
  tab = open_tab("/")
  tab.type("Street", "3 Mill Road")
  tab.reload()
  expect tab.value("Street") == "3 Mill Road"
  expect open_tab("/").value("Street") == ""
}

test "the example asks before it replaces a typed address" {
  tab = open_tab("/")
  tab.type("Street", "3 Mill Road")
  tab.click("Try it with the Okafor family")
  tab.click("Cancel")
  expect tab.value("Street") == "3 Mill Road"
  tab.click("Try it with the Okafor family")
  tab.click("Load it")
  expect tab.value("Street") == "14 Alder Lane" and tab.count(css(".person")) == 4
}

test "someone is removed only after a yes" {
  tab = open_with([james, julia])
  tab.click("Remove James Okafor")
  tab.click("Cancel")
  expect tab.count(css(".person")) == 2
  tab.click("Remove James Okafor")
  tab.click("Remove")
  expect tab.texts(css(".person h3")) == ["Julia Anne Okafor"]
}

test "starting over leaves nothing behind for the next customer" {
  tab = open_with([james, julia])
  tab.click("Start over")
  tab.click("Erase it all")
  expect tab.count(css(".person")) == 0 and tab.value("Street") == ""
  expect not (tab.stored(:session, "request") else "").contains("Okafor")
}

test "a saved form that's refused isn't used, and starting over erases it too" {
  tab = open_tab("/")
  tab.store(:session, "request", json.encode(household_of([james, maya])).replace("Maya", "James"))
  tab.reload()
  expect tab.count(css(".person")) == 0 and tab.value("Street") == ""
  if each(false, true) { tab.type("Street", "3 Mill Road") }
  tab.click("Start over")
  tab.click("Erase it all")
  for key in ["request", "request.unread"] {
    expect not (tab.stored(:session, key) else "").contains("Okafor")
  }

  expect not tab.is_visible("Start over")
}

test "a typed name can still be erased once the rest was cleared by hand" {
  tab = open_with([julia])
  tab.click("Envelopes")
  test_line(tab, "Tom Smith")
  tab.click("Done")
  tab.click("Household")
  tab.click("Remove Julia Anne Okafor")
  tab.click("Remove")
  for field in ["Street", "Town and postal code"] { tab.type(field, "") }
  expect tab.is_visible("Start over")
  tab.click("Start over")
  tab.click("Erase it all")
  expect not (tab.stored(:session, "request") else "").contains("Smith")
  expect not tab.is_visible("Start over")
}

test "every step fits a phone, even with a very long name" {
  set_time_limit(120s)
  names = Names { ..julia.names, last: "Wolfeschlegelsteinhausenbergerdorff" }
  tab = open_with([james, Person { ..julia, names }, maya])
  tab.resize(360, 740)
  for step in ["Household", "Envelopes", "Choices", "Application"] {
    tab.click(step)
    expect not tab.overflows_horizontally(css("html"))
  }
}

test "going on from the foot of one step shows the top of the next" {
  tab = open_with([james, julia, maya])
  tab.click("Choices")
  expect tab.bounding_box("Get the application").y > 1000.0
  tab.click("Get the application")
  wait(1s)
  expect tab.bounding_box(css(".verdict")).y > 0.0
}

test "no run of clicks and typing breaks the page" {
  set_time_limit(120s)
  tab = open_with([james, julia, maya])
  tab.click(each("Household", "Envelopes", "Choices"))
  tab.run_random_steps(40)
}
