import ./fixtures { college, day, envelope_to, harbor, james, julia, maya, move, plans }

fn stage(first: Str, last: Str, outcome: Outcome) -> Stage {
  Stage { period: Period { first: day(first), last: day(last) }, outcome }
}

test "moves that were listed out of order become stages in order" {
  itinerary = plans([move(harbor, "2027-06-02"), move(college, "2027-02-01", "2027-05-31")])
  expect stages(envelope_to([Person { ..maya, itinerary }])) == [
    stage("0000-01-01", "2027-01-31", :stays),
    stage("2027-02-01", "2027-05-31", :forwarded(college)),
    stage("2027-06-01", "2027-06-01", :stays),
    stage("2027-06-02", "9999-12-31", :forwarded(harbor)),
  ]
}

test "someone else's dates don't cut a stage in two" {
  expect stages(envelope_to([julia, maya], given: :follow(julia.id))) == [
    stage("0000-01-01", "2027-02-28", :stays),
    stage("2027-03-01", "9999-12-31", :forwarded(harbor)),
  ]
}

test "a single day apart is enough to need an answer" {
  follower = Person { ..james, itinerary: plans([move(harbor, "2027-03-02")]) }
  expect needs_answer(envelope_to([julia, follower]))
  expect not needs_answer(envelope_to([julia, follower], given: :keep))
  expect not needs_answer(envelope_to([julia, Person { ..james, itinerary: julia.itinerary }]))
  expect not needs_answer(envelope_to([]))
}
