import ./fixtures { college, day, envelope_to, harbor, james, julia, maya, move, plans }

test "one person's mail follows them out and home again" {
  expect envelope_to([maya]).outcome(day("2027-01-31")) == :stays
  expect envelope_to([maya]).outcome(day("2027-02-01")) == :forwarded(college)
  expect envelope_to([maya]).outcome(day("2027-06-01")) == :stays
}

test "a shared name is unsettled only while its people are apart" {
  expect envelope_to([julia, james]).outcome(day("2027-02-28")) == :stays
  expect envelope_to([julia, james]).outcome(day("2027-03-01")) == :unsettled
  expect envelope_to([julia, maya]).outcome(day("2027-03-01")) == :unsettled
}

test "a shared name is forwarded once all of its people have the same address" {
  same_place = Address { street: "8 HARBOR ROW", town: "Portland ME 04101" }
  follower = Person { ..james, itinerary: plans([move(same_place, "2027-04-01")]) }
  expect envelope_to([julia, follower]).outcome(day("2027-03-31")) == :unsettled
  expect envelope_to([julia, follower]).outcome(day("2027-04-01")) == :forwarded(harbor)
}

test "an answer keeps a name, or sends it on one person's dates" {
  expect envelope_to([james, julia], given: :keep).outcome(day("2027-03-01")) == :stays
  followed = envelope_to([james, julia], given: :follow(julia.id))
  expect followed.outcome(day("2027-02-28")) == :stays
  expect followed.outcome(days.forever) == :forwarded(harbor)
}

test "a stranger counts as staying" {
  expect Envelope { ..envelope_to([]), has_stranger: true }.outcome(days.forever) == :stays
  expect Envelope { ..envelope_to([julia]), has_stranger: true }.outcome(days.forever) == :unsettled
}
