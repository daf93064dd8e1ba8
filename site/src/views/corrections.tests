// What becomes of the example family's choices when the household is corrected.
import test_tabs { BrowserTab, css }
import ../browsing { choose, leave_the_rest, open_example, open_with, test_line }
import ../rules/fixtures { leaving, staying }
import ../rules/person { Names }

with test_tabs

const everyone = "The Okafor Family"
const left = "Leave at the old address"
const with_julia = "Forward with Julia Okafor"
const changed = "The household has changed since it was settled. Please choose again."

fn remove(tab: BrowserTab, name: Str) {
  tab.click("Household")
  tab.click("Remove {name}")
  tab.click("Remove")
  tab.click("Choices")
}

fn add_mr_okafor(tab: BrowserTab, first: Str, middle: Str = "", is_child: Bool = false) {
  tab.click("Household")
  tab.click("Add someone staying")
  tab.type("First name", first)
  tab.type("Middle name", middle)
  tab.type("Last name", "Okafor")
  tab.click("Mr.")
  if is_child { tab.click("Under 18") }
  tab.click("Save")
  tab.click("Choices")
}

fn summary(tab: BrowserTab) -> Text { tab.texts(css(".summary h2"))[0] }
fn to_settle(tab: BrowserTab) -> List<Text> { tab.texts(css(".question.open .addressee")) }

fn ticked(tab: BrowserTab, line: Str) -> List<Text> {
  tab.texts(css("[aria-label='Where {line} goes'] input:checked + span strong"))
}

test "removing Milo leaves every name settled, and one with nothing in doubt" {
  set_time_limit(120s)
  tab = open_example("Choices")
  leave_the_rest(tab)
  remove(tab, "Milo Tobias Okafor")
  expect summary(tab) == "Every name is settled" and tab.count(css(".question")) == 8
  tab.click("Application")
  expect tab.texts(css(".verdict h2")) == ["Ready to sign"]
  kept = tab.texts(css(".kept li"))
  expect kept.has("{everyone} ★") and kept.has("Mr. & Mrs. Okafor ★")
  expect tab.texts(css(".instruction:nth-of-type(2) li"))
    == ["M. Okafor", "M. R. Okafor", "Ms. M. Okafor"]
}

test "adding Joseph asks only about the new names" {
  set_time_limit(120s)
  tab = open_example("Choices")
  leave_the_rest(tab)
  add_mr_okafor(tab, "Joseph")
  for line in ["J. Okafor", "Mr. & Mrs. Okafor", everyone] { expect ticked(tab, line) == [left] }
  expect summary(tab) == "2 of 11 names still to settle"
  expect to_settle(tab) == ["Julia & Joseph Okafor", "Maya & Joseph Okafor"]
  expect tab.count(css(".asked-again")) == 0
}

test "a name is still forwarded and signed for once Milo is removed, and after a reload" {
  set_time_limit(120s)
  tab = open_example("Choices")
  choose(tab, everyone, with_julia)
  leave_the_rest(tab)
  tab.click("Application")
  julias = ".instruction:nth-of-type(1)"
  route = tab.texts(css("{julias} .route > *"))
  expect route.size == 2 and route[1] == "8 Harbor Row, Portland, ME 04101"

  remove(tab, "Milo Tobias Okafor")
  if each(false, true) { tab.reload() }
  tab.click("Application")
  expect tab.texts(css("{julias} li")).has("{everyone} ★")
  expect tab.texts(css("{julias} .route > *")) == route
  expect tab.texts(css(".settled dl > *"))[14..] == [everyone, with_julia]
  expect tab.texts(css(".entry > strong, .consent .typed"))
    == ["Julia Okafor", "Maya Rose Okafor", everyone, "James Okafor", everyone]
  expect tab.texts(css(".verdict h2")) == ["Ready to sign"]
}

test "a name that went with Maya is asked again once she stays, and says why" {
  set_time_limit(120s)
  tab = open_example("Choices")
  choose(tab, everyone, "Forward with Maya Rose Okafor")
  leave_the_rest(tab)
  tab.click("Household")
  tab.click("Edit Maya Rose Okafor")
  tab.click("Staying")
  tab.click("Save")
  tab.click("Choices")
  expect summary(tab) == "1 of 7 names still to settle" and to_settle(tab) == [everyone]
  expect ticked(tab, everyone).is_empty() and tab.texts(css(".open .asked-again")) == [changed]
  for line in ["Julia & Maya Okafor", "Mrs. Okafor"] { expect ticked(tab, line) == [left] }

  tab.click("Envelopes")
  tab.click("Open {everyone}")
  expect tab.texts(css(".details .asked-again")) == [changed]
  choose(tab, everyone, left)
  expect tab.count(css(".asked-again")) == 0
  tab.click("Undo choice for {everyone}")
  expect tab.count(css(".asked-again")) == 0
}

test "a typed line keeps its choice, until that's undone" {
  set_time_limit(120s)
  tab = open_example("Choices")
  tab.click("Envelopes")
  test_line(tab, "Okafor, Tom")
  tab.click("Done")
  leave_the_rest(tab)
  remove(tab, "Milo Tobias Okafor")
  expect ticked(tab, "Okafor, Tom") == [left]
  tab.click("Undo choice for Okafor, Tom")
  expect to_settle(tab) == ["Okafor, Tom"]
  add_mr_okafor(tab, "Milo", middle: "Tobias", is_child: true)
  expect to_settle(tab) == ["Okafor, Tom"] and tab.count(css(".asked-again")) == 0
}

test "forwarding doesn't take a new stayer's mail until it's chosen again" {
  set_time_limit(120s)
  tab = open_example("Choices")
  choose(tab, "J. Okafor", with_julia)
  add_mr_okafor(tab, "Joseph")
  expect ticked(tab, "J. Okafor").is_empty() and tab.texts(css(".asked-again")) == [changed]
  choose(tab, "J. Okafor", with_julia)
  tab.click("Application")
  expect tab.texts(css(".stayers .consent .typed")) == ["J. Okafor", "J. Okafor"]
}

fn type_in(tab: BrowserTab, line: Str) {
  tab.click("Envelopes")
  test_line(tab, line)
  tab.click("Done")
  tab.click("Choices")
}

fn make_julia_a_brandt(tab: BrowserTab) {
  tab.click("Household")
  tab.click("Edit Julia Okafor")
  tab.type("Last name", "Brandt")
  tab.press_in("Former last names", "backspace")
  tab.type("Former last names", "Okafor")
  tab.click("Save")
  expect tab.texts(css(".leaving dd")).has("Okafor")
}

test "a settled name and a typed line outlast a new last name, and a reload" {
  set_time_limit(120s)
  (tab, both) = (open_example("Choices"), "James & Julia Okafor")
  type_in(tab, "Dr. J. Okafor")
  choose(tab, both, with_julia)
  leave_the_rest(tab)
  make_julia_a_brandt(tab)
  leave_the_rest(tab)
  if each(false, true) { tab.reload() }
  tab.click("Application")
  forwarded = tab.texts(css(".instruction:nth-of-type(1) li"))
  expect forwarded.has("{both} ★") and forwarded.has("Dr. J. Okafor")
  expect tab.texts(css(".stayers .consent .typed")) == [both]
  expect tab.texts(css(".verdict h2")) == ["Ready to sign"]
}

test "whichever sample stood for a typed line, it stays until it's removed" {
  set_time_limit(120s)
  ann = leaving(Names { first: "Ann", last: "Ng", titles: [:mrs], businesses: ["Acme"] })
  tab = open_with([ann, staying(Names { first: "Al", last: "Ng" })])
  tab.click("Envelopes")
  mark = each(" ", "/")
  lines = tab.texts(css(".hole .addressee")).map(line => line.upper_ascii().replace(" ", mark))
  for line in lines { type_in(tab, line) }
  tab.click("Household")
  for name in ["Ann Ng", "Al Ng"] {
    tab.click("Remove {name}")
    tab.click("Remove")
  }

  add_mr_okafor(tab, "Tom")
  tab.click("Envelopes")
  expect lines.size == 9 and tab.texts(css(".kind-own .addressee")) == lines
  tab.click("Open {lines[0]}")
  tab.click("Remove this envelope")
  expect tab.texts(css(".kind-own .addressee")) == lines[1..]
}

test "a couple's settled name outlasts his title" {
  set_time_limit(120s)
  (tab, couple) = (open_example("Choices"), "Mr. & Mrs. Okafor")
  choose(tab, couple, with_julia)
  leave_the_rest(tab)
  tab.click("Household")
  tab.click("Edit James Okafor")
  tab.click("Mr.")
  tab.click("Save")
  tab.click("Choices")
  expect ticked(tab, couple) == [with_julia]
  tab.click("Application")
  expect tab.texts(css(".instruction:nth-of-type(1) li")).has("{couple} ★")
  expect tab.texts(css(".stayers .entry:nth-of-type(1) :is(strong, .consent .typed)"))
    == ["James Okafor", couple]

  // It doesn't vanish from under a click on Undo.
  tab.click("Choices")
  tab.click("Undo choice for {couple}")
  expect to_settle(tab).has(couple)
}

test "a joint name is asked again once its stayer is removed, unless it was left" {
  set_time_limit(120s)
  (tab, both) = (open_example("Choices"), "James & Julia Okafor")
  choose(tab, both, with_julia)
  leave_the_rest(tab)
  remove(tab, "James Okafor")

  // Julia and Maya are now the first two adults, so they get a new sample with their titles.
  expect to_settle(tab) == ["Mrs. & Ms. Okafor", both]
  expect tab.texts(css(".question:has(.asked-again) :is(.addressee, .meaning p, .asked-again)"))
    == [both, "It could be for Julia Okafor (leaving) or someone who isn't listed.", changed]
  tab.click("Application")
  expect tab.texts(css(".kept li")).has("James & Maya Okafor ★")
}

fn rename_ann_and_al(tab: BrowserTab, was: Str, last: Str) {
  tab.click("Household")
  for first in ["Ann", "Al"] {
    tab.click("Edit {first} {was}")
    tab.type("Last name", last)
    tab.click("Save")
  }
}

test "a settled name goes once it fits nobody" {
  set_time_limit(120s)
  tab = open_with([
    leaving(Names { first: "Ann", last: "Okafr" }),
    staying(Names { first: "Al", last: "Okafr" }),
  ])
  leave_the_rest(tab)
  rename_ann_and_al(tab, "Okafr", "Okafor")
  for step in ["Envelopes", "Application", "Choices"] {
    tab.click(step)
    expect tab.screen().contains("Okafor") and not tab.screen().contains("Okafr")
  }

  expect to_settle(tab) == ["A. Okafor", "Ann & Al Okafor", everyone]
}

test "it comes back with its choice once it fits again, even after a reload" {
  set_time_limit(120s)
  tab = open_with([
    leaving(Names { first: "Ann", last: "Okafor" }),
    staying(Names { first: "Al", last: "Okafor" }),
  ])
  tab.click("Choices")
  choose(tab, "A. Okafor", "Forward with Ann Okafor")
  leave_the_rest(tab)
  rename_ann_and_al(tab, "Okafor", "Brandt")
  tab.reload()
  rename_ann_and_al(tab, "Brandt", "Okafor")
  tab.click("Application")
  expect tab.texts(css(".verdict h2")) == ["Ready to sign"]
  expect tab.texts(css(".instruction li")).has("A. Okafor ★")
  expect tab.texts(css(".stayers strong, .stayers .consent .typed")) == ["Al Okafor", "A. Okafor"]
}
