// Steps that the page tests share.
import json
import test_tabs { BrowserTab, css, open_tab }
import ./rules/fixtures { household_of }
import ./rules/person { Person }

pub const waits = "Not forwarded until you choose"
pub const forwarded = "Forwarded to 8 Harbor Row, Portland, ME 04101"

// Opens the page with these people already listed at 14 Alder Lane.
pub fn open_with(people: [Person]) -> BrowserTab {
  tab = open_tab("/")
  tab.store(:session, "request", json.encode(household_of(people)))
  tab.reload()
  tab
}

// Opens the page with the Okafor family filled in, at this step.
pub fn open_example(step: Str) -> BrowserTab {
  tab = open_tab("/")
  tab.click("Try it with the Okafor family")
  tab.click(step)
  tab
}

// Shows the envelopes on a day after the tests' leavers have gone.
pub fn go_to_may(tab: BrowserTab) {
  tab.click("Envelopes")
  tab.type("Day to test", "2027-05-01")
}

pub fn open_in_may(people: [Person]) -> BrowserTab {
  tab = open_with(people)
  go_to_may(tab)
  tab
}

// Pigeonholes are counted from 1.
pub fn in_hole(tab: BrowserTab, number: Int) -> List<Text> {
  tab.texts(css(".hole:nth-child({number}) .addressee"))
}

pub fn choose(tab: BrowserTab, line: Str, option: Str) {
  tab.click(css("[aria-label='Where {line} goes'] strong", text: option))
}

pub fn leave_the_rest(tab: BrowserTab) {
  tab.click("Choices")
  tab.click("Leave the rest at the old address")
}

pub fn test_line(tab: BrowserTab, line: Str) {
  tab.type("Try a name from your real mail", line)
  tab.click("Test it")
}

// Types a line in, and returns the text of these parts of the dialog that opens.
pub fn said_of(tab: BrowserTab, line: Str, parts: [Str]) -> List<Text> {
  test_line(tab, line)
  said = tab.texts(css(parts.join(", ")))
  tab.click("Done")
  said
}

pub const whose = ".meaning"
pub const coverage = ".coverage"
pub const outcome_that_day = ".details [aria-current=date] span"
pub const options = ".option strong"

// Returns who the page says a line could be for, and what happens to it that day.
pub fn verdict(tab: BrowserTab, line: Str) -> List<Text> {
  said_of(tab, line, [whose, outcome_that_day])
}

// That, with whether a rule covers it in between, and then any choices that are offered.
pub fn report(tab: BrowserTab, line: Str) -> List<Text> {
  said_of(tab, line, [whose, coverage, outcome_that_day, options])
}
