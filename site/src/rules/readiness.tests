import ./fixtures { harbor, household_of, james, julia, maya }

test "each obstacle is found" {
  expect obstacles(Household()) == [:no_old_address, :nobody_leaving]
  expect obstacles(household_of([james, julia, maya])) == [:unsettled(8)]

  var family = household_of([julia])
  expect obstacles(family).is_empty()
  family.home = harbor
  expect obstacles(family) == [:forwards_to_old_address]
}
