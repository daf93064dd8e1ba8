// Saving a household, and reading it back.
import ./fixtures { answer, household_of, james, julia, maya }

test "a household reads back as it was saved" {
  var family = household_of([james, julia, maya])
  answer(edit family, "J. Okafor", :follow(julia.id))
  expect json.try_decode<Household>(json.encode(family)) == family
}

// A tab may hold a form from an earlier version, so these fields keep the names that they had.
test "choices and the lines that had them are saved under their old names" {
  var family = household_of([james, julia])
  answer(edit family, "J. Okafor", :keep)
  family.remove_person(james.id)
  saved = json.encode(family)
  asked = `{"line_key":"j okafor","leaving":[1],"staying":[0],"has_stranger":false}`
  expect saved.contains(`"choices":[{"question":` + asked + `,"answer":"keep","held_for":` + asked)
  expect saved.contains(`"settled":[{"line":"J. Okafor","kind":"initials"}]`)
  expect json.try_decode<Household>(saved) == family
}

test "a saved household in which two people share an id isn't read back" {
  saved = json.encode(household_of([james, julia]))
  expect json.try_decode<Household>(saved.replace(`"id":1`, `"id":0`)) is none
}

test "nor is one in which two people have the same name" {
  saved = json.encode(household_of([james, maya]))
  expect json.try_decode<Household>(saved.replace("Maya", "Jamie")) is not none
  expect json.try_decode<Household>(saved.replace("Maya", "JAMES")) is none
}

test "nor is one with a name of over 100 characters" {
  saved = json.encode(household_of([james, julia]))
  name = each("Julia", "Anne", "Okafor", "Brandt", "Okafor & Sons")
  for (size, is_read) in [(100, true), (101, false), (4000, false)] {
    changed = saved.replace("\"{name}\"", "\"{"é".repeat(size)}\"")
    expect (json.try_decode<Household>(changed) is not none) == is_read
  }
}
