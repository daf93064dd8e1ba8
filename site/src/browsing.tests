// Steps that the page tests share.
import json
import test_tabs { BrowserTab, open_tab }
import ./rules/fixtures { household_of }
import ./rules/person { Person }

// Opens the page with these people already listed at 14 Alder Lane.
pub fn open_with(people: [Person]) -> BrowserTab {
  tab = open_tab("/")
  tab.store(:session, "request", json.encode(household_of(people)))
  tab.reload()
  tab
}
