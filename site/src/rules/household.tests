import ./envelope { Outcome }
import ./fixtures { answer, day, harbor, household_of, james, julia, letter_to, maya }
import ./person { Names }

fn in_july(family: Household, line: Str) -> Outcome {
  letter_to(family, line).outcome(day("2027-07-01"))
}

test "a shared initial waits for a choice, which can be changed or taken back" {
  var family = household_of([james, julia])
  expect in_july(family, "Julia Okafor") == :forwarded(harbor)
  expect in_july(family, "J. Okafor") == :unsettled
  answer(edit family, "J. Okafor", :follow(julia.id))
  expect in_july(family, "J. Okafor") == :forwarded(harbor)
  expect in_july(family, "J. A. Okafor") == :unsettled
  answer(edit family, "J. Okafor", :keep)
  expect in_july(family, "J. Okafor") == :stays
  answer(edit family, "J. Okafor", none)
  expect in_july(family, "J. Okafor") == :unsettled
}

test "a choice lapses when the name could mean someone new" {
  var family = household_of([james, julia])
  answer(edit family, "J. Okafor", :follow(julia.id))
  if each(false, true) { family.remove_person(james.id) }
  family.add_person(Person { ..james, names: Names { first: "Joy", last: "Okafor" } })
  expect in_july(family, "J. Okafor") == :unsettled
}

test "a choice between two leavers lapses when one of them decides to stay" {
  var family = household_of([james, julia, maya])
  answer(edit family, "Mrs. Okafor", :follow(julia.id))
  expect in_july(family, "Mrs. Okafor") == :forwarded(harbor)
  family.update_person(Person { ..maya, itinerary: james.itinerary })
  expect in_july(family, "Mrs. Okafor") == :unsettled
}

test "a choice outlasts a change of dates" {
  var family = household_of([james, julia])
  answer(edit family, "J. Okafor", :follow(julia.id))
  family.update_person(Person { ..julia, itinerary: maya.itinerary })
  expect letter_to(family, "J. Okafor").answer == :follow(julia.id)
}

test "a leaver's former name may be a stayer's own" {
  mother = Person { ..james, names: Names { first: "Jutta", last: "Brandt" } }
  family = household_of([mother, julia])
  expect in_july(family, "J. Brandt") == :unsettled
  expect in_july(family, "Julia Brandt") == :forwarded(harbor)
}

test "a business goes with its owner, unless a stayer shares it or its name" {
  owner = Names { ..julia.names, businesses: ["Salt & Rye", "Acme Inc.", "Okafor & Sons"] }
  partner = Names { ..james.names, businesses: ["ACME"] }
  var family = household_of([Person { ..james, names: partner }, Person { ..julia, names: owner }])
  family.add_line("Salt and Rye LLC")
  expect in_july(family, each("Salt & Rye", "Salt and Rye LLC")) == :forwarded(harbor)
  expect in_july(family, each("ACME", "Acme Inc.", "Okafor & Sons")) == :unsettled
}

test "a stayer whose name looks like a joining word is still protected" {
  family = household_of([Person { ..james, names: Names { first: "Or", last: "Okafor" } }, julia])
  expect in_july(family, "Or & Julia Okafor") == :unsettled
}

test "an added envelope that also names a stranger needs a choice" {
  var family = household_of([julia])
  family.add_line("Julia  & Tom Okafor")
  family.add_line("Tom Okafor")
  expect in_july(family, "Julia & Tom Okafor") == :unsettled
  expect in_july(family, "Tom Okafor") == :stays
}

test "a household reads back as it was saved" {
  var family = household_of([james, julia, maya])
  answer(edit family, "J. Okafor", :follow(julia.id))
  expect json.try_decode<Household>(json.encode(family)) == family
}
