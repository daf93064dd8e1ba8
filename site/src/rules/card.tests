import ./address { Address }
import ./example
import ./fixtures { answer, day, household_of, james, julia, maya }
import ./household

// Reads the card as a sorter would, and returns every address that it gives for a name.
fn look_up(card: Card, line: Str, on: Day) -> List<Address> {
  matching = card.instructions.filter(it => it.letters.any(letter => letter.line == line))
  current = matching.flat_map(it => it.moves).filter(it => it.period.first <= on <= it.period.last)
  current.map(move => move.address)
}

test "a chosen name joins its person's instruction, and an unsettled one is kept" {
  var family = household_of([james, julia, maya])
  answer(edit family, "J. Okafor", :follow(julia.id))
  card = Card(family.envelopes())
  expect card.instructions.map(it => it.moves) == [julia.itinerary.moves, maya.itinerary.moves]
  expect card.instructions[0].letters.any(it => it.line == "J. Okafor")
  expect card.kept.any(it => it.line == "J. A. Okafor")
}

test "the card has each name once, and sorts it as the customer was shown" {
  today = day("2027-01-01")
  var family = example.okafors(today)
  pick = each(0..3)
  for letter in family.envelopes().filter(it => schedule.needs_answer(it)) {
    chosen = letter.people.filter(it => it.is_leaving()).get(pick)?.id else continue
    family.choose(household.question_about(letter), :follow(chosen))
  }

  letters = family.envelopes()
  card = Card(letters)
  printed = card.instructions.flat_map(it => it.letters) + card.kept
  expect printed.map(it => it.line).sorted() == letters.map(it => it.line).sorted()
  for letter in letters {
    for later in [0, 13, 14, 44, 45, 120, 121, 180, 181, 5000] {
      on = today + later
      shown: List<Address> = if letter.outcome(on) is :forwarded(to) { [to] } else { [] }
      expect look_up(card, letter.line, on) == shown
    }
  }
}
