// Steps that the page tests share.
import json
import test_tabs { BrowserTab, css, open_tab }
import ./rules/fixtures { household_of }
import ./rules/person { Person }

pub const waits = "Not forwarded until you choose"

// Opens the page with these people already listed at 14 Alder Lane.
pub fn open_with(people: [Person]) -> BrowserTab {
  tab = open_tab("/")
  tab.store(:session, "request", json.encode(household_of(people)))
  tab.reload()
  tab
}

// Pigeonholes are counted from 1.
pub fn in_hole(tab: BrowserTab, number: Int) -> List<Text> {
  tab.texts(css(".hole:nth-child({number}) .addressee"))
}

pub fn choose(tab: BrowserTab, line: Str, option: Str) {
  tab.click(css("[aria-label='Where {line} goes'] strong", text: option))
}

pub fn test_line(tab: BrowserTab, line: Str) {
  tab.type("Try a name from your real mail", line)
  tab.click("Test it")
}

// Returns who the page says a line could be for, and what happens to it that day.
pub fn verdict(tab: BrowserTab, line: Str) -> List<Text> {
  test_line(tab, line)
  said = tab.texts(css(".meaning, .details [aria-current=date] span"))
  tab.click("Done")
  said
}
