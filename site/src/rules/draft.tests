import ./fixtures { college, day, harbor, household_of, james, julia, maya }
import ./samples { Sample }

const nobody = household_of([])

fn typed(address: Address, first: Str, last: Str = "") -> MoveDraft {
  MoveDraft { address, first: Date.parse(first), last: Date.parse(last) }
}

fn mistake_in(moves: [MoveDraft], names: Names = james.names) -> Mistake? {
  Draft { names, is_leaving: true, moves }.mistake(nobody)
}

test "opening a person's form and saving it changes nothing" {
  person = each(james, julia, maya)
  expect Draft.from(person).to_person(household_of([james, julia, maya])) == person
}

test "someone who is staying has no moves, whatever was typed" {
  expect not Draft { ..Draft.from(julia), is_leaving: false }.to_person(nobody).is_leaving()
}

test "each mistake in a move is named" {
  expect mistake_in([typed(Address { street: "8 Harbor Row" }, "2027-03-01")]) == :no_address(0)
  expect mistake_in([typed(Address { ..nobody.home, town: "KEENE NH 03431" }, "2027-03-01")])
    == :old_address(0)
  expect mistake_in([typed(harbor, "")]) == :no_start(0)
  expect mistake_in([typed(harbor, "0027-03-01")]) == :short_year(0)
  expect mistake_in([typed(harbor, "2027-03-01", "2027-02-28")]) == :ends_too_soon(0)
  expect mistake_in([typed(harbor, "2027-03-01", "2027-03-01")]) is none
}

test "an overlap names both moves and the first day that they share" {
  moves = [
    typed(harbor, "2027-01-01", "2027-01-31"),
    typed(college, "2027-05-01"),
    typed(harbor, "2027-02-01", "2027-06-01"),
  ]
  expect mistake_in(moves) == :overlap(1, 2, day("2027-05-01"))
}

test "a name has to have something in it" {
  expect mistake_in([], names: Names { first: " ", last: "Ng" }) == :no_name
  expect mistake_in([], names: Names { ..james.names, former_lasts: ["-"] }) == :not_a_name("-")
  expect mistake_in([], names: Names { ..james.names, businesses: ["Inc."] }) == :not_a_name("Inc.")
}

test "a whole name is cut down to the half that was asked for" {
  names = Names {
    ..julia.names,
    other_firsts: ["Jules Okafor", "Julie Ann"],
    former_lasts: ["julia  Brandt", "van Dam"],
  }

  saved = Draft { names, is_leaving: false }.to_person(nobody).names
  expect saved.other_firsts == ["Jules", "Julie Ann"]
  expect saved.former_lasts == ["Brandt", "van Dam"]
}

test "names that come to the same once they're tidied are kept once" {
  names = Names {
    ..julia.names,
    other_firsts: ["Jules", "Jules Okafor"],
    former_lasts: ["Brandt", "Reis", "Julia Brandt"],
    businesses: ["Tidal Press", "Tidal  Press"],
  }

  saved = Draft { names, is_leaving: false }.to_person(nobody).names
  expect saved.other_firsts == ["Jules"] and saved.former_lasts == ["Brandt", "Reis"]
  expect saved.businesses == ["Tidal Press"]
}

test "a name is taken if it reads the same, whichever fields its words are in" {
  family = household_of([james, julia])
  for (names, is_taken) in [
    (Names { first: " JÚLIA", middle: "anne.", last: "Okafor", titles: [:dr] }, true),
    (Names { first: "Julia-Anne", last: "Okafor" }, true),
    (Names { first: "Julia", last: "Anne Okafor" }, true),
    (Names { first: "Julia", last: "Okafor" }, false),
    (Names { ..julia.names, first: "Julie" }, false),
    (Names { ..julia.names, middle: "A." }, false),
    (Names { ..julia.names, last: "Brandt" }, false),
    (Names { ..julia.names, suffix: :ii }, false),
  ] {
    refusal: Mistake? = if is_taken { :already_listed("Julia Anne Okafor") } else { none }
    expect Draft { names, is_leaving: false }.mistake(family) == refusal
    expect Draft { id: james.id, names, is_leaving: false }.mistake(family) == refusal
    expect Draft { id: julia.id, names, is_leaving: false }.mistake(family) is none
  }
}

// Says whether a line could mean a stayer who filled in the form with these names.
fn could_mean(line: Str, names: Names) -> Bool {
  family = household_of([Draft { names, is_leaving: false }.to_person(nobody)])
  not family.envelope_for(Sample { line, kind: :own }).people.is_empty()
}

test "no way of saying that there's no middle name rules out a middle initial" {
  filler = each("", "-", "N/A", "N / A", "None", "NMN")
  for written in [filler, filler.lower_ascii(), filler.upper_ascii()] {
    for middle in [written, " {written}. ", "({written})"] {
      for letter in "ABCDEFGHIJKLMNOPQRSTUVWXYZ".chars {
        expect could_mean("J. {letter}. Okafor", Names { ..james.names, middle })
      }
    }
  }
}

test "a real middle name is kept, however like those it looks" {
  names = Names { ..james.names, middle: each("Na", "N. A.", "N", "Nona", "None Such", "N. M. N.") }
  expect Draft { names, is_leaving: false }.to_person(nobody).names == names
}

test "no title that's typed into a first name hides its initial" (title: Title) {
  for written in ["{title.label} ", "{title.name} ", " {title.name.upper_ascii()}."] {
    names = Names { ..james.names, first: "{written}James" }
    expect mistake_in([], names: names) is not none or could_mean("J. Okafor", names)

    // Someone may be called Rev, or have a name that only starts like a title.
    for first in [written, "{title.name}y Ann", "Ann {written}"] {
      expect mistake_in([], names: Names { ..names, first }) is none
    }
  }
}

fn with_name_in_each_field(name: Str) -> List<Names> {
  [
    Names { ..james.names, first: name },
    Names { ..james.names, middle: name },
    Names { ..james.names, last: name },
    Names { ..james.names, other_firsts: ["Jim", name] },
    Names { ..james.names, former_lasts: ["Reis", name] },
    Names { ..james.names, businesses: ["Acme", name] },
  ]
}

test "each kind of name may have 100 characters, and no more" {
  letter = each("k", "é", "李")
  for names in with_name_in_each_field(letter.repeat(100)) {
    expect mistake_in([], names: names) is none
  }

  for name in [letter.repeat(101), "{"{letter} Ng ".repeat(1000)}Li"] {
    for names in with_name_in_each_field(name) {
      expect mistake_in([], names: names) == :too_long(name)
    }
  }
}

test "a name is measured once it's tidied" {
  spaced = "  {"k".repeat(50)}   {"k".repeat(49)} "
  for names in with_name_in_each_field(spaced) { expect mistake_in([], names: names) is none }

  last = "k".repeat(100)
  expect mistake_in([], names: Names { first: "Al", last, other_firsts: ["Bert {last}"] }) is none
}
