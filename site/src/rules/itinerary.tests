import json
import ./fixtures { college, day, harbor, move }

test "a move covers its first and last days, and no others" {
  var plans = Itinerary()
  plans.add(move(college, "2027-02-01", "2027-05-31"))
  expect plans.address_on(day("2027-01-31")) is none
  expect plans.address_on(day("2027-02-01")) == college
  expect plans.address_on(day("2027-05-31")) == college
  expect plans.address_on(day("2027-06-01")) is none
}

test "a second address may start the day after the first ends, but not on that day" {
  var plans = Itinerary()
  plans.add(move(college, "2027-02-01", "2027-05-31"))
  expect plans.add(move(harbor, "2027-05-31")) fails Overlap { position: 0, .. }
  plans.add(move(harbor, "2027-06-01"))
  expect plans.address_on(days.forever) == harbor
}

test "a move with no end can't be put before another" {
  var plans = Itinerary()
  plans.add(move(college, "2030-02-01", "2030-02-01"))
  expect plans.add(move(harbor, "2027-01-01")) fails Overlap { .. }
}

test "saved moves that overlap aren't read back" {
  (first, second) = (move(harbor, "2027-01-01"), move(college, "2027-02-01"))
  expect json.try_decode<Itinerary>("\{\"moves\":{json.encode([first])}}") is not none
  expect json.try_decode<Itinerary>("\{\"moves\":{json.encode([first, second])}}") is none
}
