import test_tabs { css }
import ../browsing { choose, in_hole, open_with }
import ../rules/fixtures { james, julia, maya }

with test_tabs

test "each doubtful name says who it could be for and what's at stake, with nothing ticked" {
  tab = open_with([james, julia, maya])
  tab.click("Choices")
  expect tab.texts(css(".summary h2")) == ["8 of 8 names still to settle"]
  expect tab.count(css("input:checked")) == 0
  expect tab.texts(css(".addressee"))[0] == "J. Okafor"
  meaning = "It could be for James Okafor (staying) or Julia Anne Okafor (leaving)."
  expect tab.texts(css(".meaning p"))[0] == meaning
  expect tab.texts(css("[aria-label='Where The Okafor Family goes'] small")) == [
    "Whoever is there passes it on.",
    "To 8 Harbor Row, even if it's meant for James or Maya.",
    "To Box 212, Elm Hall, even if it's meant for James or Julia.",
  ]
}

test "a choice forwards that name alone, outlasts a reload, and can be undone" {
  tab = open_with([james, julia, maya])
  tab.click("Choices")
  choose(tab, "J. Okafor", "Forward with Julia Anne Okafor")
  choose(tab, "J. Okafor", "Forward with Julia Anne Okafor")
  expect tab.texts(css(".summary h2")) == ["7 of 8 names still to settle"]
  expect tab.texts(css(".steps .badge")) == ["7"]
  tab.reload()
  tab.click("Envelopes")
  expect in_hole(tab, 3).has("J. Okafor") and in_hole(tab, 2).has("J. A. Okafor")
  tab.click("Choices")
  expect tab.count(css("input:checked")) == 1
  tab.click("Undo choice for J. Okafor")
  expect tab.count(css("input:checked")) == 0 and tab.texts(css(".steps .badge")) == ["8"]
}

test "leaving the rest keeps the choices that were already made" {
  tab = open_with([james, julia, maya])
  tab.click("Choices")
  choose(tab, "Mrs. Okafor", "Forward with Maya Okafor")
  tab.click("Leave the rest at the old address")
  expect tab.texts(css(".summary h2")) == ["Every name is settled"]
  tab.click("Envelopes")
  expect tab.texts(css(".count")) == ["10", "0", "9", "3"]
}

test "listing another J. Okafor asks the question again" {
  tab = open_with([james, julia])
  tab.click("Choices")
  choose(tab, "J. Okafor", "Forward with Julia Anne Okafor")
  tab.click("Household")
  tab.click("Add someone staying")
  tab.type("First name", "Joy")
  tab.type("Last name", "Okafor")
  tab.click("Save")
  tab.click("Envelopes")
  expect in_hole(tab, 2).has("J. Okafor")
}

test "someone who lives alone has nothing to settle" {
  tab = open_with([julia])
  tab.click("Choices")
  expect tab.texts(css(".summary h2")) == ["No name is in doubt"]
}

test "an envelope's picture is marked with what was chosen" {
  tab = open_with([james, julia, maya])
  tab.click("Choices")
  choose(tab, "Mrs. Okafor", "Forward with Julia Anne Okafor")
  choose(tab, "J. Okafor", "Leave at the old address")
  expect tab.texts(css(".sticker b")) == ["Forward to 8 Harbor Row"]
  expect tab.count(css(".query")) == 6 and tab.count(css(".question.open")) == 6
}
