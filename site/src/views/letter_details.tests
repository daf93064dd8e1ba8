import json
import test_tabs { BrowserTab, css }
import ../browsing { choose, in_hole, open_with, test_line }
import ../rules/fixtures { household_of, james, julia, maya }

with test_tabs

fn open_envelopes() -> BrowserTab {
  tab = open_with([james, julia, maya])
  tab.click("Envelopes")
  tab
}

test "an envelope opens to show whose it is and all of its dates" {
  tab = open_envelopes()
  tab.click("Open M. Okafor")
  expect tab.texts(css(".meaning")) == ["It fits only Maya Okafor (leaving)."]
  expect tab.texts(css(".details li > *")) == [
    "Through Jan 31, 2027",
    "Stays at the old address",
    "Feb 1, 2027 through May 31, 2027",
    "Forwarded to Box 212, Elm Hall, Amherst, MA 01002",
    "From Jun 1, 2027",
    "Stays at the old address",
  ]
  expect tab.texts(css("[aria-current=date] small")) == ["Feb 1, 2027 through May 31, 2027"]
  expect tab.texts(css(".details .sticker b")) == ["Forward to Box 212, Elm Hall"]
  expect tab.count(css(".option")) == 0
}

test "a doubtful envelope can be settled where it lies" {
  tab = open_envelopes()
  tab.click("Open J. Okafor")
  expect tab.count(css(".option")) == 2
  choose(tab, "J. Okafor", "Leave at the old address")
  expect tab.texts(css(".details li > *")) == ["On every date", "Stays at the old address"]
  tab.click("Done")
  expect in_hole(tab, 1).has("J. Okafor")
}

test "a name from real mail joins the pile, and can be taken out again" {
  tab = open_envelopes()
  test_line(tab, "Mrs J A Brandt")
  expect tab.texts(css(".meaning")) == ["It fits only Julia Anne Okafor (leaving)."]
  tab.press("escape")
  expect in_hole(tab, 3).last() == "Mrs J A Brandt"
  tab.click("Open Mrs J A Brandt")
  tab.click("Remove this envelope")
  expect tab.texts(css(".count")) == ["3", "8", "9", "2"]
}

test "a name that's already in the pile opens that envelope" {
  tab = open_envelopes()
  test_line(tab, "j okafor")
  expect tab.texts(css(".details .addressee")) == ["J. Okafor"]
  tab.click("Done")
  expect tab.texts(css(".count")) == ["3", "8", "9", "2"]
}

test "a line that a comma sets apart has its own envelope, and keeps its first spelling" {
  tab = open_envelopes()
  for line in ["Julia, Brandt", "JULIA,BRANDT"] {
    test_line(tab, line)
    expect tab.texts(css(".details .addressee, .meaning"))
      == ["Julia, Brandt", "It fits only Julia Anne Okafor (leaving)."]
    tab.click("Done")
  }

  expect tab.texts(css(".count")) == ["3", "8", "10", "2"]
}

test "a name that fits nobody stays, and a line with no name can't be tested" {
  tab = open_envelopes()
  tab.type("Try a name from your real mail", " ?? ")
  expect tab.is_disabled("Test it")
  test_line(tab, "Julie Okafor")
  expect tab.texts(css(".meaning")) == ["It doesn't fit anyone on the form."]
  tab.click("Done")
  expect in_hole(tab, 1).last() == "Julie Okafor"
}

test "a joint name with a stranger says so, and waits for a choice" {
  tab = open_envelopes()
  test_line(tab, "Julia & Tom Okafor")
  meaning = "It could be for Julia Anne Okafor (leaving) or someone who isn't listed."
  expect tab.texts(css(".meaning")) == [meaning]
  expect tab.is_visible("To 8 Harbor Row, even if it's meant for someone who isn't listed.")
  tab.click("Done")
  expect in_hole(tab, 2).last() == "Julia & Tom Okafor"
}

test "a line that names a stranger isn't answered by one with the same words that doesn't" {
  tab = open_envelopes()
  test_line(tab, "M T Okafor")
  tab.click("Done")
  test_line(tab, "M/T Okafor")
  tab.click("Done")
  expect in_hole(tab, 4).last() == "M T Okafor" and in_hole(tab, 2).last() == "M/T Okafor"
}

test "a line of 200 letters is accepted, and one of 201 is refused" {
  tab = open_envelopes()
  letter = each("x", "é")
  test_line(tab, letter.repeat(201))
  expect tab.texts(css(".own-line .alert"))
    == ["A line can have up to 200 characters. Shorten this one."]
  expect tab.count(css(".details")) == 0 and tab.texts(css(".count")) == ["3", "8", "9", "2"]

  test_line(tab, "  {letter.repeat(200)}  ")
  tab.click("Done")
  expect in_hole(tab, 1).last() == letter.repeat(200) and tab.count(css(".own-line .alert")) == 0
}

test "a longer line that's already saved is kept, and can be opened" {
  var family = household_of([james, julia])
  family.add_line("Tom")
  long = "x".repeat(300)
  tab = open_envelopes()
  tab.store(:session, "request", json.encode(family).replace("Tom", long))
  tab.reload()
  tab.click("Envelopes")
  tab.click("Open {long}")
  expect tab.texts(css(".meaning")) == ["It doesn't fit anyone on the form."]
}
