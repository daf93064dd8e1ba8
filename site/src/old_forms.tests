// A form that an earlier version of the page left in the tab keeps its choices.
import test_tabs { BrowserTab, css, open_tab }

with test_tabs

const people = """
  "home": \{"street": "14 Alder Lane", "town": "Keene"}, "next_id": 2, "people": [
    \{"id": 0, "names": \{"first": "James", "last": "Okafor"}},
    \{"id": 1, "names": \{"first": "Julia", "last": "Okafor"}, "itinerary": \{"moves": [
      \{"address": \{"street": "8 Harbor Row", "town": "Bath"}, "period": \{"first": 20878}}
    ]}}
  ]
  """

fn choice(key: Str, answer: Str, has_stranger: Bool, staying: Str = "[0]") -> Text {
  fits = "\"leaving\": [1], \"staying\": {staying}, \"has_stranger\": {has_stranger}"
  "\{\"question\": \{\"line_key\": \"{key}\", {fits}}, \"answer\": {answer}}"
}

const keep = `"keep"`
const with_julia = `{"follow": 1}`

fn open_old(lines: Str, choices: [Text]) -> BrowserTab {
  tab = open_tab("/")
  saved = "\{{people}, \"own_lines\": {lines}, \"choices\": [{choices.join(", ")}]}"
  tab.store(:session, "request", saved)
  tab.reload()
  tab
}

fn settled(tab: BrowserTab) -> List<Text> {
  tab.click("Application")
  tab.texts(css(".settled dl > *"))
}

test "each choice is found by the key that it was saved under, and outlasts another reload" {
  tab = open_old(`["Okafor, J.", "Okafor/J.", "Okafor, Tom"]`, [
    choice("okafor j: |okafor|, |j|; last name first", with_julia, false),
    choice("okafor j: |okafor|, |j|", keep, true),
    choice("okafor tom: |okafor|, |tom|", keep, true),
    choice("j okafor", with_julia, false),
  ])
  if each(false, true) { tab.reload() }
  expect settled(tab) == [
    "J. Okafor", "Forward with Julia Okafor",
    "Okafor, J.", "Forward with Julia Okafor",
    "Okafor/J.", "Leave at the old address",
    "Okafor, Tom", "Leave at the old address",
  ]
}

test "a choice from before two lines were merged settles neither" {
  key = "okafor tom: |okafor|, |tom|"
  tab = open_old(`["Okafor, Tom", "Okafor/Tom"]`, [choice(key, keep, true, staying: "[0, 7]")])
  expect settled(tab).is_empty()
}
