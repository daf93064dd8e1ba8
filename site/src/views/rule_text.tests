import test_tabs { BrowserTab, css }
import ../browsing { open_with }
import ../rules/example
import ../rules/fixtures { day, james, julia, mrs_julia }
import ../rules/person { Names, Person }

with test_tabs

const usual_terms = "May have: any one title but Mr.; any one middle initial"

fn on_application(tab: BrowserTab) -> List<Text> {
  tab.click("Application")
  tab.texts(css(".leavers .rule p"))
}

fn open_leaving(leaver: Names, stayers: [Names]) -> BrowserTab {
  open_with([Person { ..julia, names: leaver }] + stayers.map(names => Person { ..james, names }))
}

test "each leaver's entry has their rule, above the signature" {
  tab = open_with(example.okafors(day("2027-01-01")).people)
  tab.click("Application")
  expect tab.texts(
    css(".leavers .entry > strong, .leavers .rule > *, .leavers .signature :first-child")
  )
    == [
      "Julia Okafor",
      "Rule for Julia Okafor",
      "Julia with Okafor or Brandt",
      usual_terms,
      "Signature",
      "Maya Rose Okafor",
      "Rule for Maya Rose Okafor",
      "Maya with Okafor",
      "May have: any one title but Mr.; Rose or R. in the middle",
      "Signature",
    ]
  expect tab.count(css(".stayers .rule")) == 0
  expect tab.texts(css(".leavers .rule-key p")) == [
    "A rule covers a line to one person with one of its first names and one of its last names, written out, in either order: Title First Middle Last, Suffix or Last, Title First Middle, Suffix. It may have Attn or Attention before it, MD, PhD, DDS, or Esq after it, however punctuated, and nothing else that the rule doesn't allow.",
    "The titles are Mr., Ms., Mrs., Miss, Mx., Dr., Prof., and Rev. Case, accents, punctuation and the commas shown don't matter, but any other comma, or & / + or ; between names, means two people.",
  ]
}

test "a rule names the titles and initials that it leaves out" {
  wife = Names { first: "Ruth", last: "Okafor", businesses: ["James Q. Okafor Inc."] }
  expect on_application(open_leaving(james.names, [wife])) == [
    "James with Okafor",
    "May have: any one title but Ms., Mrs., or Miss; any one middle initial but Q.",
  ]
}

test "it says so if it leaves out the middle name" {
  tab = open_leaving(Names { ..mrs_julia, middle: "Anne" }, [
    Names { first: "Anne", last: "Okafor" },
  ])
  expect on_application(tab) == [
    "Julia with Okafor",
    "May have: any one title but Mr.; A. in the middle",
    "Leaves out: the middle name Anne written in full",
  ]
}

test "it says when a suffix is required, and when there's no rule" {
  father = Names { first: "John", last: "Smith", suffix: :sr, titles: [:mr] }
  son = Names { ..father, suffix: :jr }
  terms = "May have: any one title but Ms., Mrs., or Miss; any one middle initial"
  (leaver, stayer, expected): (Names, Names, List<Text>) = each(
    (son, father, ["John with Smith", "Must have: Jr.", terms]),
    (
      Names { ..son, other_firsts: ["Jack"] },
      father,
      ["John or Jack with Smith", "Must have: Jr. for John with Smith", "{terms}; Jr."],
    ),
    (
      son,
      Names { ..father, suffix: none },
      ["John Smith Jr. has no rule. Their lines are matched whole."],
    ),
  )

  expect on_application(open_leaving(leaver, [stayer])) == expected
}

test "a rule follows each edit to the household" {
  set_time_limit(120s)
  tab = open_leaving(Names { ..mrs_julia, former_lasts: ["Brandt"] }, [])
  expect on_application(tab) == ["Julia with Okafor or Brandt", usual_terms]

  tab.click("Household")
  tab.click("Add someone staying")
  tab.type("First name", "Julia")
  tab.type("Last name", "Brandt")
  tab.click("Save")
  expect on_application(tab) == ["Julia with Okafor", usual_terms, "Leaves out: Julia with Brandt"]

  tab.click("Household")
  tab.click("Remove Julia Brandt")
  tab.click("Remove")
  expect on_application(tab) == ["Julia with Okafor or Brandt", usual_terms]
}
