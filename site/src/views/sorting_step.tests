import test_tabs { css, open_tab }
import ../browsing { in_hole, open_example, open_with }
import ../rules/fixtures { james, julia, maya }

with test_tabs

test "each envelope is in the right pigeonhole on the day that Julia leaves" {
  tab = open_with([james, julia, maya])
  tab.click("Test it on sample envelopes")
  expect tab.texts(css(".day h2")) == ["The mail on Monday, March 1, 2027"]
  expect tab.has_text(css(".day p"), " 22 sample envelopes")
  expect tab.texts(css(".hole h3")) == [
    "Stays at the old address",
    "Not forwarded until you choose",
    "Forwarded to 8 Harbor Row",
    "Forwarded to Box 212, Elm Hall",
  ]
  expect tab.texts(css(".count")) == ["3", "8", "9", "2"]
  expect in_hole(tab, 1) == ["James Okafor", "Mr. James Okafor", "Mr. J. Okafor"]
  expect in_hole(tab, 2) == [
    "J. Okafor", "Mr. Okafor", "J. A. Okafor", "Mrs. Okafor", "Okafor & Sons",
    "James & Julia Okafor", "Mr. & Mrs. Okafor", "The Okafor Family",
  ]
  expect in_hole(tab, 3) == [
    "Julia Okafor", "Julia A. Okafor", "Julia Anne Okafor", "Mrs. Julia Okafor", "Mrs. J. Okafor",
    "Julia Brandt", "J. Brandt", "Mrs. Julia Brandt", "Mrs. Brandt",
  ]
  expect in_hole(tab, 4) == ["Maya Okafor", "M. Okafor"]
}

test "the envelopes move when the day changes" {
  tab = open_with([james, julia, maya])
  tab.click("Envelopes")
  tab.type("Day to test", "2027-01-31")
  expect tab.texts(css(".count")) == ["22", "0", "0", "0"]
  tab.type("Day to test", "2027-06-01")
  expect tab.texts(css(".count")) == ["6", "7", "9", "0"]
  tab.type("Day to test", "")
  expect tab.texts(css(".day h2")) == ["The mail on Monday, March 1, 2027"]
}

test "there are no envelopes until someone is listed" {
  expect open_tab("/").is_disabled("Envelopes")
}

test "starting over goes back to the first step, and stays there" {
  tab = open_with([james, julia])
  tab.click("Envelopes")
  tab.click("Start over")
  tab.click("Erase it all")
  tab.click("Try it with the Okafor family")
  expect tab.count(css(".person")) == 4
}

test "it opens on the last departure, or on today if that has passed" {
  tab = open_with([james, maya])
  tab.click("Envelopes")
  expect tab.value("Day to test") == "2027-03-01"

  expect open_example("Envelopes").value("Day to test") == "2027-04-15"
}
