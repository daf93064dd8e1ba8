import ./fixtures { college, harbor, household_of, james, julia, maya, move, plans }

const shouted = Address { street: "8 HARBOR ROW", town: "PORTLAND ME 04101" }
const follower = Person { ..james, itinerary: plans([move(shouted, "2027-04-01", "2027-04-30")]) }

test "two spellings of an address share a pigeonhole" {
  expect destinations([julia, maya, follower]) == [harbor, college]
}

test "on each day, each envelope is in exactly one pigeonhole" {
  family = household_of([julia, maya, follower])
  letters = family.envelopes()
  for day in fixtures.day("2027-01-30")..=fixtures.day("2027-06-02") {
    sorted = sort(letters, destinations(family.people), day).flat_map(hole => hole.letters)
    expect sorted.map(it => it.line).sorted() == letters.map(it => it.line).sorted()
  }
}
