// Whom a line could mean, tried first on drawn households whose names often clash. The later tests
// follow a line on to where its mail goes.
import ./address { Address }
import ./choices
import ./fixtures {
  day, harbor, household_of, household_without_namesakes, in_july, james, julia, letter_to, move,
  plans, staying,
}
import ./household { Household }
import ./person { Names, Person, PersonId, Suffix, Title }
import ./samples { Sample }

type First = james | julia | ann
type Last = ng | lee

data Member {
  first: First,
  middle: First?,
  last: Last,
  former: Last?,
  titles: (Title?, Title?),
  is_child: Bool,
}

fn Member.names(self) -> Names {
  Names {
    first: @first.name,
    middle: @middle?.name else "",
    last: @last.name,
    titles: [@titles.0, @titles.1].filter_map(title => title),
    former_lasts: if @former is some(former) { [former.name] } else { [] },
  }
}

// The form refuses a name that's taken, so a namesake gets a suffix.
fn household_with_suffixes(members: [Member]) -> Household {
  var family = household_of([])
  for at, member in members {
    var names = member.names()
    if family.namesake(names) is not none { names.suffix = Suffix.all[at] }
    family.add_person(Person { id: PersonId(0), names, is_child: member.is_child })
  }

  family
}

data Meaning { ids: List<Int>, has_stranger: Bool }

fn meaning(family: Household, line: Str) -> Meaning {
  letter = family.envelope_for(Sample { line, kind: :own })
  Meaning { ids: letter.people.map(it => Int(it.id)), has_stranger: letter.has_stranger }
}

fn in_any(groups: [List<Int>]) -> List<Int> {
  [0, 1, 2].filter(id => groups.any(group => group.has(id)))
}

test "no title in a run is overlooked" (a: Member, b: Member, first: Title, second: Title) {
  family = household_with_suffixes([a, b])
  is_couple = (first, second) is (:mr, :ms | :mrs | :miss) | (:ms | :mrs | :miss, :mr)
  for given in ["", "J.", a.first.name] {
    name = "{given} {a.last.name}"
    run = meaning(family, "{first.name} {second.name} {name}")
    var with_one = in_any([first, second].map(title => {
      holders = meaning(family, "{title.name} {a.last.name}").ids
      fitted = meaning(family, "{title.name} {name}").ids
      fitted.filter(id => title.is_gendered() or holders.has(id))
    }))

    // A title is only dropped if the whole run fits nobody.
    if with_one.is_empty() and given == a.first.name {
      kept = [first, second].filter(title => title.is_gendered()).map(title => "{title.name}")
      with_one = meaning(family, "{kept.join(" ")} {name}").ids
    }

    if is_couple {
      expect with_one.all(id => run.ids.has(id))
      expect run == meaning(family, "{first.name} & {second.name} {name}")
    } else {
      expect run.ids == with_one
    }
  }
}

test "a line still means its people when another name follows it" (a: Member, b: Member) {
  family = household_with_suffixes([a, b])
  for start in ["Mr Mrs", "Mrs & Mr", "{b.first.name} &", "{b.first.name} {b.last.name} Mr Mrs"] {
    line = "{start} {a.last.name}"
    longer = meaning(family, "{line} c/o Tom Smith")
    expect meaning(family, line).ids.all(id => longer.ids.has(id))
  }
}

test "a given name that a couple shares rules out neither" (a: Member, b: Member, c: Member) {
  family = household_with_suffixes([a, b, c])
  (first, last) = (a.first.name, (a.former else a.last).name)
  for titles in ["Mr. and Mrs.", "MR MRS", "Mrs & Mr", "Mr/Ms", "Dr. & Mrs."] {
    couple = meaning(family, "{titles} {last}")
    halves = [if titles.starts_with("Dr.") { "Dr." } else { "Mr." }, "Mrs."]
    is_one_person = halves.all(title => meaning(family, "{title} {last}").ids == [0])
    for given in [first, first[..1], "{first} {a.middle?.name else "x"}"] {
      line = meaning(family, "{titles} {given} {last}")
      hers = meaning(family, "Mrs. {given} {last}").ids
      expect line.ids == in_any([couple.ids, hers])

      // Where one person has both titles, the given name may find the other.
      has_stranger = if is_one_person { hers.all(id => id == 0) } else { couple.has_stranger }
      if couple.ids.has(0) { expect line.has_stranger == has_stranger }
    }
  }
}

test "Mrs. with a husband's first name means him and any wife" (a: Member, b: Member, c: Member) {
  members: List<Member> = [a, b, c]
  family = household_with_suffixes(members)
  namesakes = meaning(family, "{a.first.name} {a.last.name}").ids
  wives = meaning(family, "Mrs. {a.last.name}").ids
  husbands = namesakes.filter(id => {
    not members[id].is_child and not members[id].names().titles.any(it => it is :ms | :mrs | :miss)
  })

  line = meaning(family, "Mrs. {a.first.name} {a.last.name}")
  if husbands.is_empty() {
    expect line.ids == namesakes.filter(id => wives.has(id))
  } else {
    expect line == Meaning { ids: in_any([husbands, wives]), has_stranger: wives.is_empty() }
  }

  // An initial is taken to be her own.
  name = "{a.first.name[..1]}. {a.last.name}"
  expect meaning(family, "Mrs. {name}").ids == meaning(family, name).ids.filter(id => wives.has(id))
}

test "someone's initials mean the same without their stops" (a: Member, b: Member, title: Title?) {
  middle = a.middle else :ann
  family = household_with_suffixes([Member { ..a, middle }, b])
  (one, two, last) = (a.first.name[..1], middle.name[..1], (a.former else a.last).name)
  for form in ["# {last}", "# {last} Jr.", "& Mrs # {last}", "# & Tom {last}", "Tom & # {last}"] {
    line = "{title?.name else ""} {form}"
    with_stops = meaning(family, line.replace("#", "{one}.{two}."))
    expect meaning(family, line.replace("#", "{one}{two}")) == with_stops
  }
}

test "a stranger is noticed anywhere in a joint line" (a: Member, b: Member, last: Last?) {
  family = household_with_suffixes([a, b])
  (one, other, tom) = (a.names().full(), b.names().full(), "Tom {last?.name else ""}")
  expect not meaning(family, "{one} & {other}").has_stranger
  is_alone = ["{a.first.name} {a.last.name}", one].all(name => meaning(family, name).ids == [0])
  expect meaning(family, "{a.first.name} & {one}").has_stranger == is_alone
  for line in ["{tom} & {one} & {other}", "{one} & {tom} & {other}", "{one} & {other} & {tom}"] {
    expect meaning(family, line) == Meaning { ids: [0, 1], has_stranger: true }
  }
}

test "each joined name needs a person of its own" (a: Member, b: Member, c: Member, title: Title) {
  family = household_with_suffixes([a, b, c])
  names = ["J.", title.name, "Dr.", a.first.name].map(start => "{start} {a.last.name}")
  fitted = names.map(name => meaning(family, name).ids)
  for one in 0..names.size {
    for other in 0..names.size {
      are_two = fitted[one].any(x => fitted[other].any(y => x != y))
      expect meaning(family, "{names[one]} & {names[other]}").has_stranger == not are_two
    }
  }

  are_three =
    fitted[0].any(x => fitted[1].any(y => x != y and fitted[3].any(z => z != x and z != y)))
  expect meaning(family, "{names[0]}, {names[1]} & {names[3]}").has_stranger == not are_three
}

test "a stranger is noticed with nothing between the names" (a: Member, b: Member, last: Last?) {
  family = household_with_suffixes([a, b])
  for own in [a.names().full(), "{a.first.name[..1]} {(a.former else a.last).name}"] {
    expect not meaning(family, own).has_stranger
    for other in ["Tom", "T."].map(given => "{given} {last?.name else "Smith"}") {
      expect meaning(family, "{other} {own}").has_stranger
      expect meaning(family, "{own} {other}").has_stranger
    }
  }
}

test "a line to whoever lives there means everyone, and a stranger too" (a: Member, b: Member) {
  family = household_with_suffixes([a, b])
  for start in ["", "The", "Current", "{a.first.name} {a.last.name} or", "{b.last.name} Family/"] {
    for word in ["Resident", "Residents", "Occupant", "Occupants", "Occupier"] {
      expect meaning(family, "{start} {word}") == Meaning { ids: [0, 1], has_stranger: true }
    }
  }
}

test "a name still means its people among other words" (a: Member, b: Member, title: Title) {
  family = household_with_suffixes([a, b])
  (first, last) = (a.first.name, (a.former else a.last).name)
  for name in ["{first} {last}", "{first[..1]}. {last}", "{title.name} {last}", "{last} Family"] {
    alone = meaning(family, name).ids
    for form in ["# RN", "To #", "Estate of # et al", "Tom Smith & # Esq"] {
      line = meaning(family, form.replace("#", name))
      expect line.has_stranger and alone.all(id => line.ids.has(id))
    }
  }
}

test "a name means the same with its last name first" (a: Member, b: Member, title: Title?) {
  set_time_limit(120s)
  family = household_with_suffixes([a, b])
  (one, other, last) = (a.first.name, b.first.name, (a.former else a.last).name)
  for given in [
    one,
    one[..1],
    "{one} {a.middle?.name else "x"}",
    "{one} & {other}",
    "Tom & {one}",
  ] {
    for suffix in ["", "Jr."] {
      start = "{title?.label else ""} {given}"
      forward = meaning(family, "{start} {last} {suffix}")

      if forward.ids.is_empty() { continue }
      for mark in [" ", ", "] {
        expect meaning(family, "{last}{mark}{start} {suffix}") == forward
      }
    }
  }
}

fn filled(around: Str, name: Str, first: Str, last: Str) -> Text {
  around.replace("*", name).replace("@", first).replace("#", last)
}

// Each form is given with the word out of place, and then with it in its usual place.
fn expect_also_read_in_place(
  family: Household,
  who: Member,
  forms: [(Str, Str)],
  word: Str,
  usual: Str,
) {
  for (odd, in_place) in forms {
    for first in [who.first.name, who.first.name[..1]] {
      for around in ["*", "Attn: *, MD", "* c/o Tom Smith"] {
        (line, model) = (odd.replace("%", word), in_place.replace("%", usual))
        found = meaning(family, filled(around, line, first, who.last.name))
        least = meaning(family, filled(around, model, first, who.last.name))
        overlooked = least.ids.filter(id => not found.ids.has(id))
        expect overlooked.map(id => "{id} in {around.replace("*", line)}, as {first}") == []

        expect found.has_stranger or not least.has_stranger or least.ids.is_empty()
      }
    }
  }
}

test "a title after the first name means whoever it would before it" (
  a: Member,
  b: Member,
  c: Member,
  title: Title,
) {
  set_time_limit(120s)
  forms: List<(Str, Str)> = [
    ("#, @ (%)", "#, % @"),
    ("# @ %", "# % @"),
    ("# @ Q % Jr", "# % @ Q Jr"),
    ("#, @, %", "#, % @"),
    ("@ % #", "% @ #"),
    ("Q. @ % #", "% Q. @ #"),
    ("@ # (%)", "% @ #"),
    ("@ #, %", "% @ #"),
    ("Ann & @ % #", "Ann & % @ #"),
  ]

  for word in [title.label, "MR MRS"] {
    expect_also_read_in_place(household_with_suffixes([a, b, c]), a, forms, word, word)
  }
}

test "so does a suffix, at the end" (a: Member, b: Member, suffixes: (Suffix?, Suffix?), pick: u8) {
  set_time_limit(120s)
  suffixed = [(a, suffixes.0), (b, suffixes.1), (a, some(Suffix.sr))]
  people = suffixed.map(((member, suffix)) => staying(Names { ..member.names(), suffix }))
  family = household_without_namesakes(people)

  forms: List<(Str, Str)> = [
    ("@ % #", "@ # %"),
    ("Mr. @ % Q. #", "Mr. @ Q. # %"),
    ("@ # %", "@ # %"),
    ("@ #, %", "@ #, %"),
    ("@ # Jr. & %", "@ # Jr. & %"),
    ("#, @ %", "#, @ %"),
    ("#, @, %", "#, @, %"),
    ("# @ % Q", "# @ Q %"),
    ("@ % & Ann #", "@ % & Ann #"),
  ]

  (long, short) =
    [("Senior", "Sr."), ("Junior", "Jr."), ("2nd", "II"), ("3rd", "III"), ("4th", "IV")][pick % 5]
  for word in [long, short] { expect_also_read_in_place(family, a, forms, word, short) }
}

test "office words change nothing" (a: Member, b: Member, title: Title, last: Last) {
  set_time_limit(120s)
  var family = household_with_suffixes([a])
  family.add_person(Person {
    id: PersonId(0),
    names: Names { ..b.names(), suffix: :jr, businesses: ["Acme"] },
  })

  (one, other) = (a.first.name, b.first.name)
  for start in [
    "",
    one,
    "{title.label} {one[..1]}.",
    "Mr & Mrs",
    "Tom & {other}",
    "Parents of {one}",
  ] {
    for line in ["{start} {last.name}", "{start} {last.name}, Jr.", "{start} Acme"] {
      alone = meaning(family, line)
      for form in ["ATTN #", "Attention, # (Esq.)", "#, M.D.", "Attn: # Ph.D./D.D.S."] {
        expect meaning(family, form.replace("#", line)) == alone
      }
    }
  }
}

test "a couple's name still means them among other words" (
  a: Member,
  b: Member,
  c: Member,
  title: Title,
) {
  set_time_limit(120s)
  family = household_with_suffixes([a, b, c])
  (one, other, last) = (a.first.name, b.first.name, (a.former else a.last).name)
  for start in [
    "Mr. and Mrs.",
    "MRS MR",
    "{title.label} & Mrs.",
    "Mrs. & Mr. {one[..1]}.",
    "Mr/Mrs {one}",
    "Mrs. {one}",
    "{one} & {other}",
    "{one[..1]}. & {other[..1]}.",
    "{title.label} {one} or Ms. {other}",
  ] {
    name = "{start} {last}"
    alone = meaning(family, name).ids
    for form in ["To #", "For and on behalf of #", "Tom Smith c/o The #", "# RN", "Re # et al"] {
      line = meaning(family, form.replace("#", name))
      expect line.has_stranger and alone.all(id => line.ids.has(id))
    }
  }
}

test "a business still means its owner beside another name" (a: Member, b: Member) {
  for business in ["Acme", "Salt & Rye", "The {a.last.name} Bakery, Inc."] {
    var family = household_with_suffixes([a, b])
    family.update_person(Person {
      ..family.people[0],
      names: Names { ..a.names(), businesses: [business] },
    })

    other = b.names().full()
    for form in ["{other} c/o #", "# Attn {other}", "#/{other}", "# Accounts Dept"] {
      expect meaning(family, form.replace("#", business)).ids.has(0)
    }
  }
}

test "two last names could mean their owner in either order" (a: Member, b: Member, c: Member) {
  set_time_limit(120s)
  former = if a.last == :ng { Last.lee } else { Last.ng }
  (first, title) = (a.first.name, a.titles.0?.label else "")
  for (one, two) in [(a.last.name, former.name), (former.name, a.last.name)] {
    // Someone else may have that very name, such as her child.
    var family = household_with_suffixes([Member { ..a, former }, b, c])
    if b.is_child {
      family.add_person(Person {
        id: PersonId(0),
        names: Names { first, last: "{one}-{two}", suffix: :iv },
      })
    }

    given = "{first[..1]}. {a.middle?.name else ""}"
    for form in ["{first} #", "{given} #", "{title} #", "The # Family", "To {first} & Tom # Esq"] {
      for joined in ["{one}-{two}", "{one}{two}"] {
        expect meaning(family, form.replace("#", joined)).ids.has(0)
      }
    }

    expect meaning(family, "{first} {one[..1]}. {two}").ids.has(0)
    expect not meaning(family, "{first} {one}-{two}").has_stranger
  }
}

test "a line keeps its meaning, whatever else was added" (a: Member, b: Member, backward: Bool) {
  (first, second) = (a.first.name, b.first.name)
  for (one, two) in [(first, second), (first[..1], second[..1]), ("Dr", "Mrs"), ("Mr", "Mrs")] {
    var family = household_with_suffixes([a, b])
    lines = [" ", "/", "-", ", ", " & "].map(mark => "{one}{mark}{two} {a.last.name}")
    for line in (if backward { lines.reversed() } else { lines }) { family.add_line(line) }

    asked = family.envelopes().map(letter => choices.question_about(letter))
    for line in lines {
      expect asked.has(choices.question_about(family.envelope_for(Sample { line, kind: :own })))
    }
  }
}

const awkward_names: List<Text> = [
  "Zoë", "O’Neil", "Mary-Jo", "de la Cruz", "St. John", "Łukasz", "İpek", "李", "J", "Kovac",
  "Olga", "Care", "Or", "Ii", "Rev",
]

// The proofs start from a line's words, so this tries getting those from what's printed.
test "an awkward name means its owner, however it's printed" {
  first = awkward_names[each(0..awkward_names.size)]
  last = awkward_names[each(0..awkward_names.size)]
  family = household_of([Person { id: PersonId(0), names: Names { first, last } }])
  for name in ["{first} {last}", " {first}.\u{a0}{last}. ".upper_ascii()] {
    for form in ["#", "Eric/#", "Tom Smith; #", "# c/o Tom Smith"] {
      expect meaning(family, form.replace("#", name)).ids == [0]
    }
  }
}

test "a line to someone's parents means every adult too" (a: Member, b: Member, c: Member) {
  family = household_with_suffixes([a, b, c])
  adults = adults_of(family)
  name = "{a.first.name} {(a.former else a.last).name}"
  expected = Meaning { ids: in_any([meaning(family, name).ids, adults]), has_stranger: true }
  for word in ["Parent", "PARENTS", "guardian", "Guardians", "Parent(s)/Guardian(s)"] {
    for line in ["To the {word} of {name}", "{name} c/o {word}", "{name} ({word})"] {
      expect meaning(family, line) == expected
    }

    expect meaning(family, "{word} of Tom Smith").ids.is_empty()
  }
}

fn adults_of(family: Household) -> List<Int> {
  family.people.filter(it => not it.is_child).map(it => Int(it.id))
}

fn bearing(last: Last, members: [Member]) -> List<Int> {
  [0, 1, 2].filter(id => members[id].last == last or members[id].former == last)
}

test "a line to a family means every adult too" (a: Member, b: Member, c: Member, last: Last) {
  set_time_limit(120s)
  family = household_with_suffixes([a, b, c])
  bearers = bearing(last, [a, b, c])
  expected = if bearers.is_empty() { [] } else { in_any([bearers, adults_of(family)]) }
  for name in ["The # Family", "# HOUSEHOLD", "The #s", "# & Family", "#, Family"] {
    for form in ["#", "Attn: #", "To #", "# c/o Tom Smith"] {
      line = form.replace("#", name).replace("#", last.name)
      expect (line, meaning(family, line).ids) == (line, expected)
    }
  }

  for letter in family.envelopes().filter(it => it.kind == :family) {
    expect family.people.all(it => it.is_child or letter.people.has(it))
  }
}

fn Member.could_be(self, own: [Title], other: [Title]) -> Bool {
  titles = @names().titles
  titles.any(it => own.has(it)) or not titles.any(it => other.has(it))
}

test "a line to a Mr. and a Mrs. does, unless two adults are that couple" (
  a: Member,
  b: Member,
  c: Member,
) {
  set_time_limit(120s)
  members: List<Member> = [a, b, c]
  family = household_with_suffixes(members)
  (adults, bearers) = (adults_of(family), bearing(a.last, members))
  men = bearers.filter(id => members[id].could_be([:mr], [:ms, :mrs, :miss]))
  women = bearers.filter(id => members[id].could_be([:ms, :mrs, :miss], [:mr]))
  for given in ["", a.first.name, "Tom"] {
    is_couple = men.any(him => women.any(her => {
      is_named = given == "" or [him, her].any(id => members[id].first.name == given)
      him != her and adults.has(him) and adults.has(her) and is_named
    }))

    expected = if is_couple { bearers } else { in_any([bearers, adults]) }
    for form in ["Mr. & Mrs. @ #", "MRS MR @ #", "Attn Mr/Ms @ #", "To Mr. and Mrs. @ #"] {
      line = form.replace("@", given).replace("#", a.last.name)
      expect (line, meaning(family, line).ids) == (line, expected)
    }
  }

  expect meaning(family, "Mr. & Mrs. Smith").ids.is_empty()
}

test "a name or a business with a word such as Parent in it reads like any other" (
  a: Member,
  b: Member,
) {
  var forms: List<Text> = [
    "Jo #", "J. #", "#", "Mrs. #", "#, Jo", "Jo & Al #", "The # Family", "# Press Inc.",
  ]
  forms += ["Jo #-Li", "Jo Li-#"]
  for word in ["Parent", "Guardians"] {
    (with_word, plain) = (named_for(word, a, b), named_for("Reis", a, b))
    for form in forms {
      expect meaning(with_word, form.replace("#", word))
        == meaning(plain, form.replace("#", "Reis"))
    }

    expect with_word.envelopes().map(it => it.people.size)
      == plain.envelopes().map(it => it.people.size)
  }
}

// Rev's own samples look like a stranger's to the reader.
fn named_for(last: Str, a: Member, b: Member) -> Household {
  var family = household_with_suffixes([a])
  for names in [
    Names { ..b.names(), first: "Jo", last, former_lasts: ["Li"], businesses: ["{last} Press"] },
    Names { first: "Al", last, titles: [:mr] },
    Names { first: "Rev", middle: "Roy", last, titles: [:mr] },
  ] {
    family.add_person(Person { id: PersonId(0), names })
  }

  family
}

test "a line to a child or a parent names the adults, even if one of them is called Parent" {
  family = household_of([
    Person { id: PersonId(0), names: Names { first: "Al", last: "Ng" } },
    Person { id: PersonId(0), names: Names { first: "Bo", last: "Ng" }, is_child: true },
    Person { id: PersonId(0), names: Names { first: "Jo", last: "Parent" } },
  ])
  expect meaning(family, each("Bo Ng or Parent", "Parent of Bo Ng"))
    == Meaning { ids: [0, 1, 2], has_stranger: true }
}

// The T could end a last name, so the second line may have other names in the order written.
test "the last name Parent at the start of a backward line doesn't by itself mean every adult" {
  family = household_of([
    staying(Names { first: "Al", last: "Ng" }),
    staying(Names { first: "Jo", last: "Parent" }),
  ])
  expect meaning(family, "Parent, Jo & Tom") == Meaning { ids: [1], has_stranger: true }
  expect meaning(family, "Parent, Jo & T") == Meaning { ids: [0, 1], has_stranger: true }
}

test "a leaver's former name may be a stayer's own" {
  mother = Person { ..james, names: Names { first: "Jutta", last: "Brandt" } }
  family = household_of([mother, julia])
  expect in_july(family, "J. Brandt") == :unsettled
  expect in_july(family, "Julia Brandt") == :forwarded(harbor)
}

test "a business goes with its owner, unless a stayer shares it or its name" {
  owner = Names { ..julia.names, businesses: ["Salt & Rye", "Acme Inc.", "Okafor & Sons"] }
  partner = Names { ..james.names, businesses: ["ACME"] }
  var family = household_of([Person { ..james, names: partner }, Person { ..julia, names: owner }])
  family.add_line("Salt and Rye LLC")
  expect in_july(family, each("Salt & Rye", "Salt and Rye LLC")) == :forwarded(harbor)
  expect in_july(family, each("ACME", "Acme Inc.", "Okafor & Sons")) == :unsettled
}

test "two leavers at 8 and 8½ are apart" {
  next_door = Address { ..harbor, street: "8½ Harbor Row" }
  moved = Person { ..james, itinerary: plans([move(next_door, "2027-03-01")]) }
  expect in_july(household_of([moved, julia]), "J. Okafor") == :unsettled
}

test "partners share a business however each of them wrote it" {
  written = each("Salt & Rye L.L.C.", "Salt & Rye Company", "Salt + Rye")
  family = household_of([
    Person { ..james, names: Names { ..james.names, businesses: ["Salt & Rye LLC"] } },
    Person { ..julia, names: Names { ..julia.names, businesses: [written] } },
  ])
  expect in_july(family, written) == :unsettled
}

test "a stayer whose name looks like a joining word is still protected" {
  family = household_of([Person { ..james, names: Names { first: "Or", last: "Okafor" } }, julia])
  expect in_july(family, "Or & Julia Okafor") == :unsettled
}

test "so is one whose name is on a sample that was made for the leaver alone" {
  odd = each("Or", "And", "Ii", "Rev")
  for (first, last, line) in [("Jo", odd, "J. A. {odd}"), (odd, "Levi", "{odd} A. Levi")] {
    stayer = Person { ..james, names: Names { first, last } }
    leaver = Person { ..julia, names: Names { first, middle: "Anne", last } }
    expect in_july(household_of([stayer, leaver]), line) == :unsettled
  }
}

test "an added envelope that also names a stranger needs a choice" {
  var family = household_of([julia])
  family.add_line("Julia  & Tom Okafor")
  family.add_line("Tom Okafor")
  expect in_july(family, "Julia & Tom Okafor") == :unsettled
  expect in_july(family, "Tom Okafor") == :stays
}

test "a stranger who comes first needs a choice too" {
  var family = household_of([julia])
  line = each("Tom & Julia Okafor", "Tom Smith & Julia Okafor")
  family.add_line(line)
  expect in_july(family, line) == :unsettled
}

test "a stranger isn't taken for someone listed by borrowing the end of a later name" {
  var family = household_of([Person { ..julia, names: Names { ..julia.names, middle: "" } }])
  line = each("J. Smith & Julia Okafor", "Tom Okafor or Current Resident", "The Ngs or Occupant")
  family.add_line(line)
  expect in_july(family, line) == :unsettled
}

test "a stranger needs a choice even with nothing between the names" {
  var family = household_of([Person { ..julia, names: Names { ..julia.names, middle: "" } }])
  line = each("Tom Smith Julia Okafor", "Julia Okafor Tom Okafor", "Alder Bakery Attn Julia Okafor")
  family.add_line(line)
  expect in_july(family, line) == :unsettled
}

test "mail for whoever lives there doesn't follow the last to leave" {
  var family = household_of([julia])
  line = each("Current Resident", "Tom Smith - Current Resident")
  family.add_line(line)
  expect in_july(family, line) == :unsettled
}

test "a couple's letter doesn't follow the one who fits both of its names" {
  doctor = Person { ..julia, names: Names { ..julia.names, titles: [:mrs, :dr] } }
  ruth = Person { ..james, names: Names { first: "Ruth", last: "Okafor" } }
  untitled = Person { ..julia, names: Names { ..james.names, titles: [] } }
  (listed, line) = each(
    (household_of([james, doctor]), "Dr. & Mrs. Okafor"),
    (household_of([ruth, julia]), "J. & J. Okafor"),
    (household_of([untitled]), "Mr. and Mrs. James Okafor"),
  )

  var family = listed
  family.add_line(line)
  expect in_july(family, line) == :unsettled
}

test "a line to a father and son by their suffixes could be for either" {
  father = Person { ..james, names: Names { ..james.names, suffix: :sr } }
  var family =
    household_of([father, Person { ..julia, names: Names { ..james.names, suffix: :jr } }])
  line = each("James Okafor Sr. & Jr.", "James Okafor, Sr. and Jr.", "James Okafor & Jr.")
  family.add_line(line)
  expect in_july(family, line) == :unsettled and letter_to(family, line).people.size == 2
}

// One of these starts with another.
type ShortName = jo | joe | ann

data Namesake {
  first: ShortName,
  middle: ShortName?,
  last: Last,
  former: Last?,
  title: Title?,
  suffix: Suffix?,
}

fn Namesake.names(self) -> Names {
  Names {
    first: @first.name,
    middle: @middle?.name else "",
    last: @last.name,
    suffix: @suffix,
    titles: if @title is some(title) { [title] } else { [] },
    former_lasts: if @former is some(former) { [former.name] } else { [] },
  }
}

test "however a stayer's name is written, it isn't forwarded" (stayer: Namesake, leaver: Namesake) {
  // A sender may know details that the form left out. At worst, they're the same as the leaver's.
  title = stayer.title?.label else leaver.title?.label else ""
  middle = stayer.middle?.name else leaver.middle?.name else "x"
  suffix = stayer.suffix?.label else leaver.suffix?.label else ""
  (first, last) = (stayer.first.name, (stayer.former else stayer.last).name)

  // The form refuses two people with one full name.
  if stayer.names().full() == leaver.names().full() { return }

  family = household_of([
    Person { ..james, names: stayer.names() },
    Person { ..julia, names: leaver.names() },
  ])
  for given in ["", first, first[..1], "{first} {middle}", "{first[..1]}. {middle[..1]}."] {
    for line in ["{given} {last}", "{title} {given} {last}", "{given} {last} {suffix}"] {
      letter = family.envelope_for(Sample { line, kind: :own })
      expect letter.people.any(person => person.id == james.id)
      expect letter.outcome(day("2027-07-01")) is not :forwarded(_)
    }
  }
}
