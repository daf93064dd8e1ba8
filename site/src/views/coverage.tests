// What an opened envelope says about the rules, and what typing it in does to the card.
import test_tabs { BrowserTab, css }
import ../browsing { choose, forwarded, leave_the_rest, open_example, open_in_may, report, waits }
import ../rules/fixtures { james, leaving, mrs_julia, mrs_ruth, staying }
import ../rules/person { Names }

with test_tabs

const uncovered = "No rule covers it."
const stays = "Stays at the old address"
const only_julia = "It fits only Julia Okafor (leaving)."
const james_or_julia = "It could be for James Okafor (staying) or Julia Okafor (leaving)."

// The day that it opens on is when Julia goes.
fn open_settled_example() -> BrowserTab {
  tab = open_example("Choices")
  leave_the_rest(tab)
  tab.click("Envelopes")
  tab
}

fn card_of(tab: BrowserTab) -> List<Text> {
  tab.click("Application")
  said = tab.texts(css(".manila p, .manila li"))
  tab.click("Envelopes")
  said
}

test "a line that a rule covers asks nothing, and doesn't change the card" {
  set_time_limit(180s)
  tab = open_settled_example()
  before = card_of(tab)
  for line in [
    "Ms. Julia Okafor", "OKAFOR JULIA A", "Okafor, Julia", "Attn: Julia Brandt",
    "Julia Okafor, M.D.",
  ] {
    expect report(tab, line) == [only_julia, "The rule for Julia Okafor covers it.", forwarded]
  }

  expect report(tab, "Prof. Maya R. Okafor") == [
    "It fits only Maya Rose Okafor (leaving).",
    "The rule for Maya Rose Okafor covers it.",
    "Forwarded to Box 212, Elm Hall, Amherst, MA 01002",
  ]
  expect card_of(tab) == before

  expect report(tab, "Julia Anne Okafor") == [only_julia, uncovered, forwarded]
  expect card_of(tab).filter(said => not before.has(said)) == ["Julia Anne Okafor"]
}

test "no rule covers a line that could be someone else's" {
  set_time_limit(180s)
  tab = open_settled_example()
  for line in ["OKAFOR JAMES & JULIA", "OKAFOR J"] {
    expect report(tab, line)[..3] == [james_or_julia, uncovered, waits]
  }

  expect report(tab, "Okafor, Milo")
    == ["It fits only Milo Tobias Okafor (staying).", uncovered, stays]
  expect report(tab, "Rev. James Okafor")
    == ["It fits only James Okafor (staying).", uncovered, stays]
  for line in ["Mr. Julia Okafor", "Rev. J. Okafor", "Maya T. Okafor"] {
    expect report(tab, line) == ["It doesn't fit anyone on the form.", uncovered, stays]
  }

  all_four = "James Okafor (staying), Julia Okafor (leaving), Maya Rose Okafor (leaving), Milo Tobias Okafor (staying)"
  expect report(tab, "Okafor, Tom")[..2]
    == ["It could be for {all_four}, or someone who isn't listed.", uncovered]
  expect report(tab, "Attn Mr & Mrs Okafor")[..2] == [report(tab, "Mr & Mrs Okafor")[0], uncovered]
}

test "a husband's rule covers Dr., and his name with Mrs. waits" {
  set_time_limit(120s)
  tab = open_in_may([leaving(james.names), staying(mrs_ruth)])
  expect report(tab, "Dr. James Okafor")[1..] == ["The rule for James Okafor covers it.", forwarded]
  for line in ["Mrs. James Okafor", "Okafor, Mrs. James"] {
    expect report(tab, line)[..3]
      == ["It could be for James Okafor (leaving) or Ruth Okafor (staying).", uncovered, waits]
  }
}

test "a choice settles just its own line, and doesn't widen the rule" {
  set_time_limit(180s)
  julia_anne = leaving(Names { ..mrs_julia, middle: "Anne" })
  tab = open_in_may([julia_anne, staying(Names { first: "Anne", last: "Okafor" })])
  for line in ["Julia Okafor", "Julia A. Okafor"] {
    expect report(tab, line)[1..] == ["The rule for Julia Anne Okafor covers it.", forwarded]
  }

  either = "It could be for Julia Anne Okafor (leaving) or Anne Okafor (staying)."
  for line in ["Julia Anne Okafor", "OKAFOR JULIA ANNE"] {
    expect report(tab, line)[..3] == [either, uncovered, waits]
  }

  tab.click("Application")
  before = tab.texts(css(".rule"))
  tab.click("Choices")
  choose(tab, "Julia Anne Okafor", "Forward with Julia Anne Okafor")
  tab.click("Application")
  expect tab.texts(css(".instruction li")).has("Julia Anne Okafor ★")
  expect tab.texts(css(".stayers strong, .stayers .consent .typed, .stayers .signature > *"))
    == ["Anne Okafor", "Julia Anne Okafor", "Signature", "Date"]
  expect tab.texts(css(".rule")) == before

  tab.click("Envelopes")
  expect report(tab, "Mrs. Julia Anne Okafor")[..3] == [either, uncovered, waits]
}

test "a son's rule covers his name only with his suffix" {
  set_time_limit(120s)
  father = Names { first: "John", last: "Smith", suffix: :sr, titles: [:mr] }
  tab = open_in_may([leaving(Names { ..father, suffix: :jr }), staying(father)])
  for line in ["SMITH JOHN JR", "Mr. John Smith, Jr."] {
    expect report(tab, line)[1..] == ["The rule for John Smith Jr. covers it.", forwarded]
  }

  expect report(tab, "John Smith")[1..3] == [uncovered, waits]
}

test "someone whose name is a stayer's backward has no rule" {
  tab = open_in_may([
    leaving(Names { first: "Thomas", last: "James" }),
    staying(Names { first: "James", last: "Thomas" }),
  ])
  expect card_of(tab).has("Thomas James has no rule. Their lines are matched whole.")
}

test "a covered line isn't taken for one with a stray comma, which is matched whole" {
  set_time_limit(120s)
  tab = open_settled_example()
  expect report(tab, "Ms. Julia, Brandt") == [only_julia, uncovered, forwarded]
  expect report(tab, "Ms. Julia Brandt")[1] == "The rule for Julia Okafor covers it."
}

test "a middle initial that spells a stayer's first name waits, and his rule takes any other" {
  set_time_limit(120s)
  paul = leaving(Names { first: "Paul", last: "Okafor", titles: [:mr] })
  tab = open_in_may([paul, staying(Names { first: "Paula", last: "Okafor" })])
  expect report(tab, "Paul A. Okafor")[..3]
    == ["It could be for Paul Okafor (leaving) or Paula Okafor (staying).", uncovered, waits]
  expect report(tab, "Paul B. Okafor")
    == ["It fits only Paul Okafor (leaving).", "The rule for Paul Okafor covers it.", forwarded]
  expect card_of(tab).any(said => said.ends_with("; any one middle initial but A."))
}

test "a double last name with a slash in it is forwarded, and is listed whole with no star" {
  set_time_limit(120s)
  tab = open_in_may([
    leaving(Names { first: "Julia", last: "Okafor-Brandt" }),
    staying(Names { first: "James", last: "Adeyemi" }),
  ])
  expect report(tab, "Julia Okafor/Brandt")
    == ["It fits only Julia Okafor-Brandt (leaving).", uncovered, forwarded]
  tab.click("Application")
  expect tab.texts(css(".instruction li")).has("Julia Okafor/Brandt")
}
