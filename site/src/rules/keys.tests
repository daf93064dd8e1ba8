// Which lines share an envelope, and so a choice.
import ./addressee { envelope_key, line_key }
import ./fixtures { answer, harbor, household_of, in_july, james, julia, letter_to, maya }
import ./person { Names, Person }

test "a line's key is its words, unless a mark changes how they split into names" {
  expect line_key("J. R. Okafor") == "j r okafor" and line_key("Al Ng, Jr.") == "al ng jr"
  expect line_key("Mr/Mrs Ng") == "mr mrs ng" and line_key("Al & Bo Ng") == "al and bo ng"
  expect line_key("J/R Okafor") == line_key("J., R. Okafor")
  keys = ["J R Okafor", "J/R Okafor", "J R/Okafor", "J/R/Okafor"].map(line => line_key(line))
  expect Set.of(keys).size == 4
}

test "a comma only sets a line apart if it could follow a last name" {
  expect envelope_key("Ng, Al/Bo") != envelope_key("Ng/Al, Bo")
  expect envelope_key("Ng, Al, and Bo") == envelope_key("NG,AL & BO")
  expect envelope_key("Ng,/Al") == envelope_key("Ng/Al")
}

test "lines with the same words but different people are settled and removed separately" {
  var family = household_of([james, julia, maya])
  for line in ["J B Okafor", "J/B Okafor"] { family.add_line(line) }
  answer(edit family, "J B Okafor", :keep)
  expect in_july(family, "J/B Okafor") == :unsettled
  answer(edit family, "J/B Okafor", :follow(julia.id))
  expect in_july(family, "J/B Okafor") == :forwarded(harbor)
  family.remove_line("J/B Okafor")
  expect in_july(family, "J B Okafor") == :stays
}

test "so are a backward name and the same words with a slash, whichever came first" {
  var family = household_of([james, julia, maya])
  lines: List<Text> = ["Okafor, J.", "Okafor/J."]
  for line in each(lines, lines.reversed()) { family.add_line(line) }
  expect lines.map(line => letter_to(family, line).people.size) == [2, 3]
  answer(edit family, "Okafor, J.", :follow(julia.id))
  answer(edit family, "Okafor/J.", :keep)
  expect lines.map(line => in_july(family, line)) == [:forwarded(harbor), :stays]
  family.remove_line("Okafor/J.")
  expect family.own_lines == ["Okafor, J."]
}

test "they stay apart when an edit makes them read alike" {
  var family = household_of([james, julia, maya])
  for line in ["Okafor, Julia", "Okafor/Julia"] { family.add_line(line) }
  answer(edit family, "Okafor/Julia", :keep)
  family.update_person(Person { ..julia, names: Names { ..julia.names, first: "Ruth" } })
  expect letter_to(family, "Okafor, Julia").people == letter_to(family, "Okafor/Julia").people
  expect in_july(family, "Okafor, Julia") == :unsettled
  answer(edit family, "Okafor, Julia", :follow(julia.id))
  expect in_july(family, "Okafor/Julia") == :stays
}

test "a line that comes to mean the same people as another doesn't take over its choice" {
  ruth = Person { ..james, names: Names { first: "Ruth", last: "Okafor" } }
  var family = household_of([ruth, Person { ..julia, names: james.names }])
  for line in ["J R Okafor", "J/R Okafor"] { family.add_line(line) }
  answer(edit family, "J/R Okafor", :follow(julia.id))
  family.update_person(Person { ..ruth, names: Names { ..ruth.names, other_firsts: ["Jo"] } })
  expect in_july(family, "J R Okafor") == :unsettled
  answer(edit family, "J R Okafor", :keep)
  expect in_july(family, "J/R Okafor") == :forwarded(harbor)
}

test "a business that could mean a stayer isn't merged into its owner's initials" {
  ruth = Person { ..james, names: Names { first: "Ruth", last: "Okafor" } }
  names = Names { ..james.names, middle: "Roy", businesses: ["J/R Okafor"] }
  family = household_of([ruth, Person { ..julia, names }])
  expect in_july(family, "J. R. Okafor") == :forwarded(harbor)
  expect in_july(family, "J/R Okafor") == :unsettled
}
