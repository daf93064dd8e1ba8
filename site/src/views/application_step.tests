import test_tabs { BrowserTab, css }
import ../browsing { choose, open_with }
import ../rules/fixtures { college, harbor, james, julia, maya, move, plans }
import ../rules/person { Person }

with test_tabs

const print = "Print the application and card"

fn open_finished() -> BrowserTab {
  tab = open_with([james, julia, maya])
  tab.click("Choices")
  choose(tab, "J. A. Okafor", "Forward with Julia Anne Okafor")
  tab.click("Leave the rest at the old address")
  tab.click("Get the application")
  tab
}

test "it's a draft until every name is settled" {
  tab = open_finished()
  expect not tab.is_disabled(print) and tab.count(css(".draft")) == 0
  tab.click("Choices")
  tab.click("Undo choice for Mr. Okafor")
  tab.click("Application")
  expect tab.texts(css(".verdict .alert")) == ["Settle 1 more name under Choices."]
  expect tab.is_disabled(print) and tab.count(css(".draft")) == 2
}

test "the application has everyone's details, and a line for each who has to sign" {
  tab = open_finished()
  expect tab.is_visible("14 Alder Lane, Keene, NH 03431")
  expect tab.texts(css(".leavers .typed")) == [
    "Julia Anne Okafor", "Brandt", "Okafor & Sons", "8 Harbor Row, Portland, ME 04101",
    "From Mar 1, 2027", "Maya Okafor", "Box 212, Elm Hall, Amherst, MA 01002",
    "Feb 1, 2027 through May 31, 2027",
  ]
  expect tab.texts(css(".stayers .typed")) == ["James Okafor", "J. A. Okafor"]
  signers = tab.texts(css(".signature :first-child"))
  expect signers == ["Signature", "Signature of parent or guardian", "Signature"]
  expect tab.count(css(".settled dt")) == 8
  expect tab.texts(css(".settled dl > *"))[2..6]
    == ["Mr. Okafor", "Leave at the old address", "J. A. Okafor", "Forward with Julia Anne Okafor"]
}

test "the card has each rule and each other forwarded name under its instruction" {
  tab = open_finished()
  expect tab.texts(css(".instruction .names, .instruction li, .route > *")) == [
    "Julia with Okafor or Brandt", "J. A. Okafor ★", "J. Brandt", "Mrs. Brandt", "Mrs. J. Okafor",
    "From Mar 1, 2027", "8 Harbor Row, Portland, ME 04101",
    "Maya with Okafor", "M. Okafor", "Feb 1, 2027 through May 31, 2027",
    "Box 212, Elm Hall, Amherst, MA 01002",
  ]
  expect tab.texts(css(".kept li")) == [
    "James Okafor", "J. Okafor ★", "James & Julia Okafor ★", "Mr. & Mrs. Okafor ★",
    "Mr. Okafor ★", "Mrs. Okafor ★", "Okafor & Sons ★",
    "The Okafor Family ★",
  ]
  expect tab.texts(css(".manila header > *, .caution, .kept p")) == [
    "Sorter's instruction card",
    "14 Alder Lane",
    "Keene, NH 03431",
    "Do not forward by last name. If the whole line is listed, do as it says. If it isn't, forward it only if a rule covers it. Deliver anything else as addressed.",
    "Also any name with no rule or line here, and any name outside its dates.",
  ]
}

test "a form with no stayers is questioned, and one with no old address is refused" {
  tab = open_with([julia])
  tab.click("Application")
  expect tab.count(css(".alert.warning")) == 1 and not tab.is_disabled(print)
  tab.click("Household")
  tab.type("Street", " ")
  tab.click("Application")
  expect tab.texts(css(".alert.danger")) == ["Give the old street and town under Household."]
  expect tab.is_disabled(print) and tab.count(css(".draft")) == 2
}

test "only the two sheets are printed" {
  tab = open_finished()
  controls = [print, "Start over", "Household"]
  expect controls.all(label => tab.is_visible(label))
  tab.set_printing(true)
  expect not controls.any(label => tab.is_visible(label))
  expect tab.is_visible("Application to Forward Mail") and tab.is_visible(css(".caution"))
}

test "the card has each of a name's addresses, and a stayer who gives nothing up doesn't sign" {
  itinerary = plans([move(harbor, "2027-06-01"), move(college, "2027-02-01", "2027-05-31")])
  tab = open_with([james, Person { ..maya, itinerary }])
  tab.click("Application")
  expect tab.texts(css(".route > *")) == [
    "Feb 1, 2027 through May 31, 2027",
    "Box 212, Elm Hall, Amherst, MA 01002",
    "From Jun 1, 2027",
    "8 Harbor Row, Portland, ME 04101",
  ]
  expect tab.texts(css(".leavers dd")) == [
    "Box 212, Elm Hall, Amherst, MA 01002",
    "Feb 1, 2027 through May 31, 2027",
    "8 Harbor Row, Portland, ME 04101",
    "From Jun 1, 2027",
  ]
  expect tab.texts(css(".signature :first-child")) == ["Signature of parent or guardian"]
}

test "each person agrees to every line that they give up, whether they stay or leave" {
  tab = open_with([james, julia, maya])
  tab.click("Choices")
  choose(tab, "J. Okafor", "Forward with Julia Anne Okafor")
  choose(tab, "The Okafor Family", "Forward with Julia Anne Okafor")
  tab.click("Application")
  expect tab.texts(css(".entry > strong, .consent .typed")) == [
    "Julia Anne Okafor",
    "Maya Okafor",
    "The Okafor Family",
    "James Okafor",
    "J. Okafor; The Okafor Family",
  ]
}

test "it's a draft if nobody leaves" {
  tab = open_with([james])
  tab.click("Application")
  expect tab.is_disabled(print) and tab.count(css(".draft")) == 2
}

test "it's a draft if the old address is changed to a new one" {
  tab = open_with([julia])
  tab.type("Street", harbor.street)
  tab.type("Town and postal code", harbor.town)
  tab.click("Application")
  expect tab.is_disabled(print) and tab.count(css(".draft")) == 2
}
