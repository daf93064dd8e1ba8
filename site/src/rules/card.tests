import ./address { Address }
import ./example
import ./choices
import ./fixtures { answer, day, household_of, james, julia, maya }
import ./household { Household }
import ./person { Names }

fn card_for(family: Household) -> Card { Card(family.envelopes(), rule.for_leavers(family.people)) }

// Reads the card as a sorter would, and returns every address that it gives for a line.
fn look_up(card: Card, people: [Person], line: Str, on: Day) -> List<Address> {
  (stayers, others) = card.as_addressed(people)
  key = envelope_key(line)
  var matching = card.instructions.filter(it => it.letters.any(letter => letter.line == line))
  is_kept = others.any(letter => letter.line == line)
    or stayers.any(name => envelope_key(name.text) == key and not name.is_forwarded)
  expect matching.is_empty() or not is_kept
  if matching.is_empty() and not is_kept {
    matching = card.instructions.filter(it => it.rules.any(own => own.covers(line)))
  }

  current = matching.flat_map(it => it.moves).filter(it => it.period.first <= on <= it.period.last)
  current.map(move => move.address)
}

test "a chosen name joins its person's instruction, and an unsettled one is kept" {
  var family = household_of([james, julia, maya])
  answer(edit family, "J. Okafor", :follow(julia.id))
  card = card_for(family)
  expect card.instructions.map(it => it.moves) == [julia.itinerary.moves, maya.itinerary.moves]
  expect card.instructions.map(it => it.rules.map(own => own.leaver)) == [[julia], [maya]]
  expect card.instructions[0].letters.any(it => it.line == "J. Okafor")
  expect card.kept.any(it => it.line == "J. A. Okafor")
}

test "the card has no name twice, and sorts each as the customer was shown" {
  today = day("2027-01-01")
  var family = example.okafors(today)
  family.add_person(Person {
    ..james,
    names: Names { first: "Rose", last: "Okafor", businesses: ["Okafor & Sons"] },
  })

  for line in ["Okafor, Maya", "OKAFOR MAYA ROSE", "Julia Anne Okafor", "Attn J. Okafor", "Tom"] {
    family.add_line(line)
  }

  pick = each(0..3)
  for letter in family.envelopes().filter(it => schedule.needs_answer(it)) {
    chosen = letter.people.filter(it => it.is_leaving()).get(pick)?.id else continue
    family.choose(choices.question_about(letter), :follow(chosen))
  }

  card = card_for(family)
  printed = card.instructions.flat_map(it => it.letters) + card.kept
  expect Set.of(printed.map(it => it.line)).size == printed.size
  for letter in family.envelopes() {
    for later in [0, 13, 14, 44, 45, 120, 121, 180, 181, 5000] {
      on = today + later
      shown: List<Address> = if letter.outcome(on) is :forwarded(to) { [to] } else { [] }
      expect look_up(card, family.people, letter.line, on) == shown
    }
  }
}

test "a line that a rule would wrongly catch is listed" {
  family = household_of([james, julia])
  line = "Julia Okafor"
  letter = Envelope { line, envelope_key: "julia okafor", kind: :business, people: [james] }
  card = Card([letter], rule.for_leavers(family.people))
  expect card.instructions[0].rules[0].covers(line) and card.kept == [letter]
}

test "leavers who go together share their dates, each with a rule" {
  card = card_for(household_of([james, julia, Person { ..maya, itinerary: julia.itinerary }]))
  expect card.instructions.map(it => it.rules.map(own => own.leaver.id)) == [[julia.id, maya.id]]
}
