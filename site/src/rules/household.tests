import ./envelope { Outcome }
import ./fixtures { answer, day, harbor, household_of, james, julia, letter_to, maya, move, plans }
import ./person { Names, Suffix, Title }

fn in_july(family: Household, line: Str) -> Outcome {
  letter_to(family, line).outcome(day("2027-07-01"))
}

test "a shared initial waits for a choice, which can be changed or taken back" {
  var family = household_of([james, julia])
  expect in_july(family, "Julia Okafor") == :forwarded(harbor)
  expect in_july(family, "J. Okafor") == :unsettled
  answer(edit family, "J. Okafor", :follow(julia.id))
  expect in_july(family, "J. Okafor") == :forwarded(harbor)
  expect in_july(family, "J. A. Okafor") == :unsettled
  answer(edit family, "J. Okafor", :keep)
  expect in_july(family, "J. Okafor") == :stays
  answer(edit family, "J. Okafor", none)
  expect in_july(family, "J. Okafor") == :unsettled
}

test "a choice to forward lapses when the name could mean a new stayer" {
  var family = household_of([james, julia])
  answer(edit family, "J. Okafor", :follow(julia.id))
  if each(false, true) { family.remove_person(james.id) }
  family.add_person(Person { ..james, names: Names { first: "Joy", last: "Okafor" } })
  expect in_july(family, "J. Okafor") == :unsettled
}

test "a choice between two leavers lapses when one of them decides to stay" {
  var family = household_of([james, julia, maya])
  answer(edit family, "Mrs. Okafor", :follow(julia.id))
  expect in_july(family, "Mrs. Okafor") == :forwarded(harbor)
  family.update_person(Person { ..maya, itinerary: james.itinerary })
  expect in_july(family, "Mrs. Okafor") == :unsettled
}

test "a lapsed choice that was answered again doesn't come back" {
  var family = household_of([james, julia])
  answer(edit family, "J. Okafor", :follow(julia.id))
  family.add_person(Person { ..james, names: Names { first: "Joy", last: "Okafor" } })
  answer(edit family, "J. Okafor", :keep)
  family.remove_person(PersonId(2))
  expect in_july(family, "J. Okafor") == :stays
}

test "lines with the same words but different people are settled and removed separately" {
  var family = household_of([james, julia, maya])
  for line in ["J B Okafor", "J/B Okafor"] { family.add_line(line) }
  answer(edit family, "J B Okafor", :keep)
  expect in_july(family, "J/B Okafor") == :unsettled
  answer(edit family, "J/B Okafor", :follow(julia.id))
  expect in_july(family, "J/B Okafor") == :forwarded(harbor)
  family.remove_line("J/B Okafor")
  expect in_july(family, "J B Okafor") == :stays
}

test "so are a backward name and the same words with a slash, whichever came first" {
  var family = household_of([james, julia, maya])
  lines: List<Text> = ["Okafor, J.", "Okafor/J."]
  for line in each(lines, lines.reversed()) { family.add_line(line) }
  expect lines.map(line => letter_to(family, line).people.size) == [2, 3]
  answer(edit family, "Okafor, J.", :follow(julia.id))
  answer(edit family, "Okafor/J.", :keep)
  expect lines.map(line => in_july(family, line)) == [:forwarded(harbor), :stays]
  family.remove_line("Okafor/J.")
  expect family.own_lines == ["Okafor, J."]
}

test "they stay apart when an edit makes them read alike" {
  var family = household_of([james, julia, maya])
  for line in ["Okafor, Julia", "Okafor/Julia"] { family.add_line(line) }
  answer(edit family, "Okafor/Julia", :keep)
  family.update_person(Person { ..julia, names: Names { ..julia.names, first: "Ruth" } })
  expect letter_to(family, "Okafor, Julia").people == letter_to(family, "Okafor/Julia").people
  expect in_july(family, "Okafor, Julia") == :unsettled
  answer(edit family, "Okafor, Julia", :follow(julia.id))
  expect in_july(family, "Okafor/Julia") == :stays
}

test "a comma only sets a line apart if it could follow a last name" {
  expect envelope_key("Ng, Al/Bo") != envelope_key("Ng/Al, Bo")
  expect envelope_key("Ng, Al, and Bo") == envelope_key("NG,AL & BO")
  expect envelope_key("Ng,/Al") == envelope_key("Ng/Al")
}

test "a line that comes to mean the same people as another doesn't take over its choice" {
  ruth = Person { ..james, names: Names { first: "Ruth", last: "Okafor" } }
  var family = household_of([ruth, Person { ..julia, names: james.names }])
  for line in ["J R Okafor", "J/R Okafor"] { family.add_line(line) }
  answer(edit family, "J/R Okafor", :follow(julia.id))
  family.update_person(Person { ..ruth, names: Names { ..ruth.names, other_firsts: ["Jo"] } })
  expect in_july(family, "J R Okafor") == :unsettled
  answer(edit family, "J R Okafor", :keep)
  expect in_july(family, "J/R Okafor") == :forwarded(harbor)
}

test "a business that could mean a stayer isn't merged into its owner's initials" {
  ruth = Person { ..james, names: Names { first: "Ruth", last: "Okafor" } }
  names = Names { ..james.names, middle: "Roy", businesses: ["J/R Okafor"] }
  family = household_of([ruth, Person { ..julia, names }])
  expect in_july(family, "J. R. Okafor") == :forwarded(harbor)
  expect in_july(family, "J/R Okafor") == :unsettled
}

test "a choice outlasts a change of dates" {
  var family = household_of([james, julia])
  answer(edit family, "J. Okafor", :follow(julia.id))
  family.update_person(Person { ..julia, itinerary: maya.itinerary })
  expect letter_to(family, "J. Okafor").answer == :follow(julia.id)
}

test "a leaver's former name may be a stayer's own" {
  mother = Person { ..james, names: Names { first: "Jutta", last: "Brandt" } }
  family = household_of([mother, julia])
  expect in_july(family, "J. Brandt") == :unsettled
  expect in_july(family, "Julia Brandt") == :forwarded(harbor)
}

test "a business goes with its owner, unless a stayer shares it or its name" {
  owner = Names { ..julia.names, businesses: ["Salt & Rye", "Acme Inc.", "Okafor & Sons"] }
  partner = Names { ..james.names, businesses: ["ACME"] }
  var family = household_of([Person { ..james, names: partner }, Person { ..julia, names: owner }])
  family.add_line("Salt and Rye LLC")
  expect in_july(family, each("Salt & Rye", "Salt and Rye LLC")) == :forwarded(harbor)
  expect in_july(family, each("ACME", "Acme Inc.", "Okafor & Sons")) == :unsettled
}

test "two leavers at 8 and 8½ are apart" {
  next_door = Address { ..harbor, street: "8½ Harbor Row" }
  moved = Person { ..james, itinerary: plans([move(next_door, "2027-03-01")]) }
  expect in_july(household_of([moved, julia]), "J. Okafor") == :unsettled
}

test "partners share a business however each of them wrote it" {
  written = each("Salt & Rye L.L.C.", "Salt & Rye Company", "Salt + Rye")
  family = household_of([
    Person { ..james, names: Names { ..james.names, businesses: ["Salt & Rye LLC"] } },
    Person { ..julia, names: Names { ..julia.names, businesses: [written] } },
  ])
  expect in_july(family, written) == :unsettled
}

test "a stayer whose name looks like a joining word is still protected" {
  family = household_of([Person { ..james, names: Names { first: "Or", last: "Okafor" } }, julia])
  expect in_july(family, "Or & Julia Okafor") == :unsettled
}

test "so is one whose name is on a sample that was made for the leaver alone" {
  odd = each("Or", "And", "Ii", "Rev")
  for (first, last, line) in [("Jo", odd, "J. A. {odd}"), (odd, "Levi", "{odd} A. Levi")] {
    stayer = Person { ..james, names: Names { first, last } }
    leaver = Person { ..julia, names: Names { first, middle: "Anne", last } }
    expect in_july(household_of([stayer, leaver]), line) == :unsettled
  }
}

test "an added envelope that also names a stranger needs a choice" {
  var family = household_of([julia])
  family.add_line("Julia  & Tom Okafor")
  family.add_line("Tom Okafor")
  expect in_july(family, "Julia & Tom Okafor") == :unsettled
  expect in_july(family, "Tom Okafor") == :stays
}

test "a stranger who comes first needs a choice too" {
  var family = household_of([julia])
  line = each("Tom & Julia Okafor", "Tom Smith & Julia Okafor")
  family.add_line(line)
  expect in_july(family, line) == :unsettled
}

test "a stranger isn't taken for someone listed by borrowing the end of a later name" {
  var family = household_of([Person { ..julia, names: Names { ..julia.names, middle: "" } }])
  line = each("J. Smith & Julia Okafor", "Tom Okafor or Current Resident", "The Ngs or Occupant")
  family.add_line(line)
  expect in_july(family, line) == :unsettled
}

test "a stranger needs a choice even with nothing between the names" {
  var family = household_of([Person { ..julia, names: Names { ..julia.names, middle: "" } }])
  line = each("Tom Smith Julia Okafor", "Julia Okafor Tom Okafor", "Alder Bakery Attn Julia Okafor")
  family.add_line(line)
  expect in_july(family, line) == :unsettled
}

test "mail for whoever lives there doesn't follow the last to leave" {
  var family = household_of([julia])
  line = each("Current Resident", "Tom Smith - Current Resident")
  family.add_line(line)
  expect in_july(family, line) == :unsettled
}

test "a couple's letter doesn't follow the one who fits both of its names" {
  doctor = Person { ..julia, names: Names { ..julia.names, titles: [:mrs, :dr] } }
  ruth = Person { ..james, names: Names { first: "Ruth", last: "Okafor" } }
  untitled = Person { ..julia, names: Names { ..james.names, titles: [] } }
  (listed, line) = each(
    (household_of([james, doctor]), "Dr. & Mrs. Okafor"),
    (household_of([ruth, julia]), "J. & J. Okafor"),
    (household_of([untitled]), "Mr. and Mrs. James Okafor"),
  )

  var family = listed
  family.add_line(line)
  expect in_july(family, line) == :unsettled
}

test "a line to a father and son by their suffixes could be for either" {
  father = Person { ..james, names: Names { ..james.names, suffix: :sr } }
  var family =
    household_of([father, Person { ..julia, names: Names { ..james.names, suffix: :jr } }])
  line = each("James Okafor Sr. & Jr.", "James Okafor, Sr. and Jr.", "James Okafor & Jr.")
  family.add_line(line)
  expect in_july(family, line) == :unsettled and letter_to(family, line).people.size == 2
}

// There are few of each, so that two people's names often clash.
type First = jo | joe | ann
type Last = ng | lee

data Namesake {
  first: First,
  middle: First?,
  last: Last,
  former: Last?,
  title: Title?,
  suffix: Suffix?,
}

fn Namesake.names(self) -> Names {
  Names {
    first: @first.name,
    middle: @middle?.name else "",
    last: @last.name,
    suffix: @suffix,
    titles: if @title is some(title) { [title] } else { [] },
    former_lasts: if @former is some(former) { [former.name] } else { [] },
  }
}

test "however a stayer's name is written, it isn't forwarded" (stayer: Namesake, leaver: Namesake) {
  // A sender may know details that the form left out. At worst, they're the same as the leaver's.
  title = stayer.title?.label else leaver.title?.label else ""
  middle = stayer.middle?.name else leaver.middle?.name else "x"
  suffix = stayer.suffix?.label else leaver.suffix?.label else ""
  (first, last) = (stayer.first.name, (stayer.former else stayer.last).name)

  // The form refuses two people with one full name.
  if stayer.names().full() == leaver.names().full() { return }

  family = household_of([
    Person { ..james, names: stayer.names() },
    Person { ..julia, names: leaver.names() },
  ])
  for given in ["", first, first[..1], "{first} {middle}", "{first[..1]}. {middle[..1]}."] {
    for line in ["{given} {last}", "{title} {given} {last}", "{given} {last} {suffix}"] {
      letter = family.envelope_for(Sample { line, kind: :own })
      expect letter.people.any(person => person.id == james.id)
      expect letter.outcome(day("2027-07-01")) is not :forwarded(_)
    }
  }
}

// Two words that repeat are the slowest to read, and this has as many as the form allows.
const longest = "{"x y ".repeat(24)}x yz"

test "the longest last name doesn't hang the form" {
  pasted = Person { ..julia, names: Names { ..julia.names, last: longest } }
  expect in_july(household_of([james, pasted]), "Julia {longest}") == :forwarded(harbor)
}

test "nor does one in any other name field" {
  names = each(
    Names { ..julia.names, first: longest },
    Names { ..julia.names, middle: longest },
    Names { ..julia.names, other_firsts: [longest] },
    Names { ..julia.names, former_lasts: [longest] },
    Names { ..julia.names, businesses: [longest] },
  )

  expect in_july(household_of([james, Person { ..julia, names }]), names.full())
    == :forwarded(harbor)
}

test "nor does a long saved line that repeats the words of two such last names" {
  set_time_limit(60s)
  names = Names { ..julia.names, last: longest, former_lasts: [longest.replace("z", "w")] }
  var family = household_of([james, Person { ..julia, names }])
  line = each("To {"x y ".repeat(4)}q & q {"x y ".repeat(4)}z", "{"x y ".repeat(500)}z")
  family.own_lines.push(line)
  expect in_july(family, line) == :stays
}

test "a household reads back as it was saved" {
  var family = household_of([james, julia, maya])
  answer(edit family, "J. Okafor", :follow(julia.id))
  expect json.try_decode<Household>(json.encode(family)) == family
}

test "a saved household in which two people share an id isn't read back" {
  saved = json.encode(household_of([james, julia]))
  expect json.try_decode<Household>(saved.replace(`"id":1`, `"id":0`)) is none
}

test "nor is one in which two people have the same name" {
  saved = json.encode(household_of([james, maya]))
  expect json.try_decode<Household>(saved.replace("Maya", "Jamie")) is not none
  expect json.try_decode<Household>(saved.replace("Maya", "JAMES")) is none
}

test "nor is one with a name of over 100 characters" {
  saved = json.encode(household_of([james, julia]))
  name = each("Julia", "Anne", "Okafor", "Brandt", "Okafor & Sons")
  for (size, is_read) in [(100, true), (101, false), (4000, false)] {
    changed = saved.replace("\"{name}\"", "\"{"é".repeat(size)}\"")
    expect (json.try_decode<Household>(changed) is not none) == is_read
  }
}
