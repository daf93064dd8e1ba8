import ./fixtures { answer, household_of, james, julia, maya }

test "a leaver always signs, and a stayer needn't while their names are kept" {
  var family = household_of([james, julia])
  answer(edit family, "J. Okafor", :keep)
  expect signature_of(james, family.envelopes()) is none
  expect signature_of(julia, []) == Signature { given_up: [], is_by_guardian: false }
}

test "everyone else whom a forwarded name could mean agrees to it" {
  var family = household_of([james, julia, maya])
  for line in ["J. Okafor", "Mr. Okafor"] { answer(edit family, line, :keep) }
  answer(edit family, "The Okafor Family", :follow(julia.id))
  letters = family.envelopes()
  given_up: List<Text> = ["The Okafor Family"]
  expect signature_of(james, letters) == Signature { given_up, is_by_guardian: false }
  expect signature_of(maya, letters) == Signature { given_up, is_by_guardian: true }
  expect signature_of(julia, letters) == Signature { given_up: [], is_by_guardian: false }
}
