import test_tabs { BrowserTab, css }
import ../browsing { choose, open_example, open_with }
import ../rules/fixtures { james, julia }
import ../rules/person { Names, Person }

with test_tabs

const father = Names { first: "John", last: "Smith", titles: [:mr], businesses: ["Smith & Sons"] }

fn finish(tab: BrowserTab) {
  tab.click("Leave the rest at the old address")
  tab.click("Get the application")
}

test "the example's card has two rules, and few lines" {
  tab = open_example("Choices")
  finish(tab)
  expect tab.texts(css(".instruction .rule p, .instruction li, .route strong")) == [
    "Julia with Okafor or Brandt",
    "May have: any one title but Mr.; any one middle initial",
    "Dr. Brandt",
    "Dr. J. Okafor",
    "Dr. Okafor",
    "J. Brandt",
    "Mrs. Brandt",
    "Mrs. J. Okafor",
    "Northlight Translations",
    "8 Harbor Row, Portland, ME 04101",
    "Maya with Okafor",
    "May have: any one title but Mr.; Rose or R. in the middle",
    "M. R. Okafor",
    "Ms. M. Okafor",
    "Box 212, Elm Hall, Amherst, MA 01002",
    "8 Harbor Row, Portland, ME 04101",
  ]

  kept = tab.texts(css(".kept li"))
  expect kept[..3] == ["James Okafor", "Alder Bakery", "Milo Tobias Okafor"]
  expect kept.size == 12 and kept[3..].all(line => line.ends_with("★"))
  expect tab.count(css(".manila .rule-key")) == 1
}

test "a stayer's name is given once, and says so if that line was chosen to go" {
  son = Person { ..julia, names: Names { ..father, suffix: :jr, businesses: [] } }
  tab = open_with([Person { ..james, names: father }, son])
  tab.click("Choices")
  choose(tab, "John Smith", "Forward with John Smith Jr.")
  finish(tab)
  expect tab.texts(css(".instruction .rule, .instruction li"))
    == ["John Smith Jr. has no rule. Their lines are matched whole.", "John Smith ★"]
  expect tab.texts(css(".kept li")).filter(it => it.starts_with("John Smith") or it.has('&')) == [
    "John Smith (but this very line is under Forward, with a star)",
    "Smith & Sons ★",
    "John & John Smith ★",
    "John Smith Jr. ★",
    "Mr. & Mr. Smith ★",
  ]
  expect tab.count(css(".rule-key")) == 0
}
