import ./fixtures { college, day, harbor, james, julia, maya, move, plans }

fn to(people: [Person], answer: Answer? = none) -> Envelope {
  Envelope { line: "Okafor", line_key: "okafor", kind: :own, people, answer }
}

test "one person's mail follows them out and home again" {
  expect to([maya]).outcome(day("2027-01-31")) == :stays
  expect to([maya]).outcome(day("2027-02-01")) == :forwarded(college)
  expect to([maya]).outcome(day("2027-06-01")) == :stays
}

test "a shared name is unsettled only while its people are apart" {
  expect to([julia, james]).outcome(day("2027-02-28")) == :stays
  expect to([julia, james]).outcome(day("2027-03-01")) == :unsettled
  expect to([julia, maya]).outcome(day("2027-03-01")) == :unsettled
}

test "a shared name is forwarded once all of its people have the same address" {
  same_place = Address { street: "8 HARBOR ROW", town: "Portland ME 04101" }
  follower = Person { ..james, itinerary: plans([move(same_place, "2027-04-01")]) }
  expect to([julia, follower]).outcome(day("2027-03-31")) == :unsettled
  expect to([julia, follower]).outcome(day("2027-04-01")) == :forwarded(harbor)
}

test "an answer keeps a name, or sends it on one person's dates" {
  expect to([james, julia], answer: :keep).outcome(day("2027-03-01")) == :stays
  followed = to([james, julia], answer: :follow(julia.id))
  expect followed.outcome(day("2027-02-28")) == :stays
  expect followed.outcome(days.forever) == :forwarded(harbor)
}

test "a stranger counts as staying" {
  expect Envelope { ..to([]), has_stranger: true }.outcome(days.forever) == :stays
  expect Envelope { ..to([julia]), has_stranger: true }.outcome(days.forever) == :unsettled
}
