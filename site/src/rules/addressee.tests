const james = Names { first: "James", last: "Okafor", titles: [:mr], other_firsts: ["Sonny"] }

const dr_julia = Names {
  first: "Julia",
  middle: "Anne",
  last: "Okafor",
  titles: [:mrs, :dr],
  former_lasts: ["Brandt"],
  businesses: ["Brandt Translations LLC"],
}

const maya = Names { first: "Maya", middle: "R", last: "Okafor", titles: [:miss] }

fn people_named(people: [Names]) -> List<Person> {
  List.filled_by(people.size, at => Person { id: PersonId(at), names: people[at] })
}

fn alone(names: Names) -> Listed { Listed(Person { id: PersonId(0), names }) }

// Returns the first names of those whom a line could mean.
fn who(line: Str, people: [Names] = [james, dr_julia, maya]) -> Text {
  reading = Addressee(line, people_named(people))
  people_named(people).filter(it => reading.has_name_of(it.id)).map(it => it.names.first).join(" ")
}

fn has_stranger(line: Str, people: [Names]) -> Bool {
  Addressee(line, people_named(people)).has_stranger
}

test "a full name means one person, however it's spelled" {
  expect who("Julia Okafor") == "Julia"
  expect who("  JÚLIA   okafor.") == "Julia"
  expect who("Julian Okafor") == "" and who("Julia Smith") == "" and who("") == ""
}

test "an initial means everyone who has it" {
  expect who("J. Okafor") == "James Julia"
  expect who("M Okafor") == "Maya"
  expect who("Okafor") == "James Julia Maya"
}

test "a middle name rules out only those who have a different one" {
  expect who("J. A. Okafor") == "James Julia"
  expect who("J. C. Okafor") == "James"
  expect who("Maya Rose Okafor") == "Maya" and who("Maya T. Okafor") == ""
  expect who("JA Okafor") == "James Julia"
  expect who("T. James Okafor") == "James"
}

test "letters are read as initials only if someone of that last name has them" {
  expect who("Jo Okafor") == "" and who("Mr JA Okafor") == "James"
  expect who("JA Ng", [dr_julia, Names { first: "Joe", last: "Ng" }]) == ""
  people = [
    Names { first: "Mary-Jo", middle: "Anne", last: "Ng" },
    Names { first: "Max", last: "Ng" },
  ]
  expect who(each("MJA Ng", "MA Ng"), people) == "Mary-Jo Max"
}

test "a spare last name may stand in the middle" {
  expect who("J. B. Okafor") == "James Julia" and who("Julia Brandt-Okafor") == "Julia"
  expect who("J. O. Okafor") == "James"
  expect who("E. G. Lopez", [Names { first: "Eva", middle: "Luz", last: "García López" }]) == "Eva"
}

test "half of each of two last names will do, in either order" {
  people = [
    Names { first: "Eva", middle: "Luz", last: "García López", former_lasts: ["de la Cruz"] },
    Names { first: "Ed", last: "Cruz" },
  ]
  expect who(each("E. López-Cruz", "E. García López de la Cruz"), people) == "Eva Ed"
  expect who("E. Cruz-López", people) == "Eva"
}

test "a line with her two last names still means whoever else it could" {
  expect who("J. Okafor-Brandt") == "James Julia" and who("Mrs. Okafor-Brandt") == "Julia Maya"
  expect who("Julia Okafor-Brandt") == "Julia" and who("Tom Okafor-Brandt") == ""
  expect has_stranger(each("Okafor-Brandt", "Tom & Julia Okafor-Brandt"), [james, dr_julia])
}

test "Ms., Mrs. and Miss don't tell people apart, but Mr. and Dr. do" {
  expect who("Mrs. Okafor") == "Julia Maya" and who("Ms Okafor") == "Julia Maya"
  expect who("Mr. J. Okafor") == "James"
  expect who("Dr. Okafor") == "Julia" and who("Prof. Dr. Okafor") == "Julia"
}

test "any title could mean someone who has listed none" (title: Title) {
  expect who("{title.label} Ng", [Names { first: "Al", last: "Ng" }]) == "Al"
}

test "Mr. and Ms. could each mean someone who's known only as Dr. or Mx." {
  person = Names { first: "Al", last: "Ng", titles: [each(Title.dr, Title.mx)] }
  expect who("Mr. Ng", [person]) == "Al" and who("Ms. Ng", [person]) == "Al"
}

test "a first name that's written out outweighs Dr., Prof., Rev. or Mx., if it fits nobody else" {
  title = each("Dr.", "Prof.", "Rev.", "Mx.", "Rev. Dr.")
  expect who("{title} James Okafor") == "James" and who("{title} Sonny T. Okafor") == "James"
  expect not has_stranger("{title} James Okafor", [james, dr_julia])
  expect who("{title} James & Maya Okafor") == "James Maya"
  expect who("Mrs. & {title} James Okafor") == "James Julia Maya"
  expect who("{title} M. Okafor") == "" and who("{title} Maya T. Okafor") == ""
}

test "such a title still tells two people apart, and Mr. is never dropped" {
  people = [james, Names { first: "Jim", last: "Okafor", titles: [:dr], other_firsts: ["James"] }]
  expect who("Dr. James Okafor", people) == "Jim"
  expect who("Rev. James Okafor", people) == "James Jim"
  expect who(each("Mr. Julia Okafor", "Rev. Mr. Julia Okafor", "Rev. J. Okafor")) == ""
}

test "former names and nicknames count" {
  expect who("J. Brandt") == "Julia" and who("James Brandt") == ""
  expect who("Sonny Okafor") == "James" and who("S. Okafor") == "James"
}

test "a suffix rules out only someone who has another" {
  father = Names { first: "Al", last: "Ng", suffix: :sr }
  son = Names { first: "Abe", last: "Ng", suffix: :jr }
  expect who("A. Ng", [father, son]) == "Al Abe"
  expect who("A. Ng Jr.", [father, son]) == "Abe" and who("A. Ng, Jr.", [father, son]) == "Abe"
  expect who("A. Ng Jr.", [Names { ..father, suffix: none }, son]) == "Al Abe"
}

test "a suffix by itself is a second person, unless it follows a comma and no other suffix" {
  people = [
    Names { first: "Al", last: "Ng", suffix: :sr },
    Names { first: "Abe", last: "Ng", suffix: :jr },
  ]
  expect who(each("A. Ng Jr./Sr.", "A. Ng, Sr., Jr.", "A. Ng & Jr."), people) == "Al Abe"
  expect who(each("A. Ng, Jr. & Bo Li", "A. Ng\u{ff0c}Jr. care of Bo Li"), people) == "Abe"
  expect who("Mr., Jr. & Al Ng", people) == "Al Abe"
}

test "half of a double name could mean its owner" {
  people = [
    Names { first: "Mary-Jo", last: "García-López" },
    Names { first: "Max", last: "Garcia" },
  ]
  expect who("M. Garcia", people) == "Mary-Jo Max"
  expect who("M. Garcia Lopez", people) == "Mary-Jo"
  expect who("Maryjo GarciaLopez", people) == "Mary-Jo" and who("Mary Lopez", people) == "Mary-Jo"
}

test "a last name may come first, with or without a comma" {
  start = each("OKAFOR ", "Okafor, ", "Okafor\u{ff0c}", ", Okafor,", "Attn: Okafor, ")
  for (rest, expected) in [
    ("JULIA", "Julia"),
    ("Julia A., M.D.", "Julia"),
    ("Dr. Sonny Tom, Jr.", "James"),
    ("J", "James Julia"),
    ("JA", "James Julia"),
    ("James & Maya,", "James Maya"),
    ("Mrs. James", "James Julia Maya"),
  ] {
    expect who(start + rest) == expected and not has_stranger(start + rest, [james, dr_julia, maya])
  }

  expect who("{start}Julia & Tom") == "Julia" and has_stranger("{start}Julia & Tom", [dr_julia])
}

test "so may a former name, a double one or half of it" {
  people = [dr_julia, Names { first: "Eva", last: "García López" }, Names { ..maya, last: "López" }]
  expect who("Brandt, Julia", people) == "Julia" and who("GARCIA EVA", people) == "Eva"
  expect who(each("García López, Eva", "GARCIA LOPEZ E", "López, Eva"), people) == "Eva"
}

test "the comma still joins two names if the rest fits nobody, or isn't just given names" {
  people = [james, dr_julia, maya, Names { first: "Jane", last: "Ng", businesses: ["Acme"] }]
  rest = each("Tom", "Mr. Julia", "Dr.", "Julia & Family", "Julia or Occupant", "Sonny Acme")
  expect who("Okafor, {rest}", people).starts_with("James Julia Maya")
  expect who("Okafor, J. Ng", people) == "James Julia Maya Jane"
  expect who("OKAFOR TOM") == "" and has_stranger("Okafor, Tom", people)
}

test "no other mark is ignored, and nor is a comma after a title" {
  expect who(each("Okafor/Julia", "Okafor; Julia", "Okafor & Julia", "Okafor + Julia, A."))
    == "James Julia Maya"
  expect who("Dr. Okafor, Maya") == "Julia Maya"
}

test "a backward line still means whoever it fits as it's written" {
  people = [Names { first: "Thomas", last: "James" }, Names { first: "James", last: "Thomas" }]
  line = each("Thomas James", "Thomas, James", "Thomas James RN", "Thomas, T. James")
  expect who(line, people) == "Thomas James"
}

test "an unlisted name isn't lost when the last name is put after it" {
  ann = Names { first: "Ann", last: "Neil" }
  people = [ann, Names { first: "Bo", last: "O'Neil" }, Names { ..ann, first: "Cy" }]
  expect has_stranger(each("Neil, Ann & O.", "NEIL ANN & O"), people)
  expect not has_stranger(each("Neil, Ann & C.", "NEIL ANN & CY"), people)
}

test "a backward name counts in a joint line, and isn't a business of that last name" {
  expect who("Maya Okafor c/o OKAFOR SONNY") == "James Maya"
  expect who(each("Okafor Dr.", "Okafor Sonny Brandt", "Tom & Okafor Mr.")) == ""
  people = [Names { ..james, businesses: ["Okafor Inc.", "Okafor J. Plumbing"] }, dr_julia]
  expect who("OKAFOR JULIA", people) == "Julia" and who("Okafor J. Plumbing", people) == ""
}

test "a joint name means each of its people" {
  joiner = each(" & ", " and ", " or ", ", ", "; ", "/", " + ")
  expect who("James{joiner}Maya Okafor") == "James Maya"
  expect who("Julia Brandt{joiner}James Okafor") == "James Julia"
  expect who("Mr.{joiner}Dr. Okafor") == "James Julia"
}

test "a slash between a C and an O isn't always a c/o" {
  people = [Names { first: "Eric", last: "Kovac" }, Names { first: "Olga", last: "Kovac" }]
  expect who(each("Eric/Olga Kovac", "Eric Kovac/Olga Kovac"), people) == "Eric Olga"
}

test "c/o joins two names however it's written, and so does a wide mark" {
  joiner = each(" (C/O ", ",c/o ", " ℅ ", " care of ", " In Care Of: ", "\u{ff0c}", "\u{ff0f}")
  expect who("Julia Okafor{joiner}James Okafor") == "James Julia"
  expect not has_stranger("Julia Okafor{joiner}James Okafor", [james, dr_julia])
  expect has_stranger("Tom Smith{joiner}James Okafor", [james, dr_julia])
}

test "two whole names side by side mean both people" {
  line = each("Julia Okafor James Okafor", "Mr J Okafor Dr Okafor", "Julia Brandt FBO James Okafor")
  expect who(line) == "James Julia"

  // The end of a last name isn't a second person.
  people = [Names { first: "Eva", last: "de la Cruz" }, Names { first: "Max", last: "de la Cruz" }]
  expect who("Eva de la Cruz", people) == "Eva"
}

test "a last name also counts for a name that comes after it" {
  expect who("Julia Okafor & James") == "James Julia" and who("Julia Brandt & James") == "Julia"
  expect who("Julia Okafor and Family") == "James Julia Maya"
}

test "a first name still counts after a couple's titles in mid-line" {
  expect who(each("Attn", "To") + " Mrs Mr Julia & James Okafor", [james, dr_julia])
    == "James Julia"
  expect who(each("Attn ", "To ", "") + "Mrs Mr Julia & James Okafor") == "James Julia Maya"
}

test "a wife may be written to by any form of her husband's name" {
  expect who(each("Mrs. Sonny Okafor", "Ms James T. Okafor, Jr.", "Dr Mrs T. James Okafor"))
    == "James Julia Maya"
  couple = [
    Names { first: "Jean-Luc", last: "de la Cruz", titles: [:mr] },
    Names { first: "Eva", last: "de la Cruz", titles: [:mrs] },
  ]
  expect who(each("Mrs Jean-Luc de la Cruz", "Mrs Jeanluc Delacruz"), couple) == "Jean-Luc Eva"
}

test "she has his last name, wherever that stands in a joint line" {
  people = [
    james,
    dr_julia,
    Names { first: "Bo", last: "Ng", titles: [:mr] },
    Names { ..maya, last: "Ng" },
  ]
  expect who("Mrs. James Okafor & Bo Ng", people) == "James Julia Bo"
  expect who("Mrs. James & Tom Okafor", people) == "James Julia"
  expect who("Mrs. Julia Okafor & Mr. James Okafor") == "James Julia"
}

test "a shared given name may be the wife's, or stand beside any title" {
  expect who(each("Mrs & Mr Julia Okafor", "Mr. & Dr. James Okafor"), [james, dr_julia])
    == "James Julia"
}

test "a couple who share a given name that nobody has may be strangers" {
  expect who("Mr. & Mrs. Tom Okafor", [james, dr_julia]) == "James Julia"
  expect has_stranger("Mr. & Mrs. Tom Okafor", [james, dr_julia])
}

test "no part of a last name is taken for a husband's given name" {
  people = [
    Names { first: "Ali", last: "Ali Hassan", titles: [:mr] },
    Names { first: "Nur", last: "Ali Hassan", titles: [:mrs] },
    Names { first: "Eva", last: "Hassan", titles: [:mrs] },
  ]
  expect who("Mrs. Ali Hassan", people) == "Nur"
    and who("Mr. & Mrs. Ali Hassan", people) == "Ali Nur"
}

test "a family or a resident means them all" {
  line = each("The Okafor Family", "Okafor household", "The Okafors", "Current Resident")
  expect who(line) == "James Julia Maya"
  expect who("The Smith Family") == "" and who("The Family") == "" and who("The") == ""
}

fn is_to_any_adult(line: Str, people: [Names]) -> Bool {
  Addressee(line, people_named(people)).is_to_any_adult
}

test "someone called Family isn't one, and nor is a business unless that's all of its name" {
  people = [
    Names { ..james, last: "Family" },
    Names { ..dr_julia, businesses: ["Okafor & Family Law"] },
  ]
  expect not is_to_any_adult(each("James Family", "Okafor & Family Law"), people)
  expect is_to_any_adult(each("The Family Family", "Okafor Family", "The Okafor-Brandts"), people)
  expect is_to_any_adult("The Okafor Family", [
    Names { ..dr_julia, businesses: ["Okafor Family LLC"] },
  ])
}

test "a couple is found by their own names, or backward, but isn't made from two couples" {
  ann = Names { first: "Ann", last: "Lee", titles: [:ms] }
  line = each("Mr. James & Mrs. Julia Okafor", "Okafor, Mr. & Mrs. James", "Mr. Okafor c/o Ms. Lee")
  expect not is_to_any_adult(line, [james, dr_julia, ann])
  expect is_to_any_adult("Ms. Ann Lee & Mr. & Mrs. Okafor", [james, ann])
}

test "a title or a suffix is only moved from after a first name or an initial" {
  people = [
    Names { first: "Ann", last: "Lee", titles: [:mrs] },
    Names { first: "Junior", last: "Lee" },
    Names { first: "Lee", last: "Ng" },
  ]
  for (line, expected) in [
    ("LEE MRS ANN", "Ann"), ("Lee, Junior", "Junior"), ("Junior Lee", "Junior"),
  ] {
    expect who(line, people) == expected and not has_stranger(line, people)
  }

  expect who("To Mrs. Okafor") == "Julia Maya"
}

test "someone may be called Senior, and have a title or a suffix out of place too" {
  people = [
    Names { first: "Al", middle: "Roy", last: "Senior", titles: [:mr], suffix: :sr },
    Names { first: "Bo", last: "Senior", titles: [:mrs] },
  ]
  expect who("Al Senior", people) == "Al" and not has_stranger("Al Senior", people)
  expect not has_stranger("Dr. Al Rev", [Names { first: "Al", last: "Rev" }])
  expect who("Al Sr. Senior", people) == "Al" and who("Al Senior (Mrs.)", people) == "Al Bo"
}

test "a couple is still that couple with their titles last" {
  expect not is_to_any_adult("Okafor, James (Mr.) & Julia (Mrs.)", [james, dr_julia])
  expect is_to_any_adult("Okafor, James (Mr. & Mrs.)", [james])
}

test "a name that isn't listed is a stranger's" {
  expect has_stranger("Julia & Tom Okafor", [james, dr_julia])
  expect not has_stranger("Julia Brandt C/O James Okafor", [james, dr_julia])
}

test "listed names that wait for a last name aren't a stranger's" {
  start = each("Julia Anne", "Julia A.", "JA", "James T.", "T. James", "Maya Rose", "Dr. Julia")
  tom = Names { first: "Thomas", last: "Okafor", other_firsts: ["Tom"] }
  expect not has_stranger("{start} & Tom Okafor", [james, dr_julia, maya, tom])
  expect not has_stranger("The Brandt/Okafor Family", [james, dr_julia])
}

test "a bare last name needs no person of its own" {
  expect not has_stranger(each("Julia Brandt/Okafor", "Julia, Brandt"), [dr_julia])
  expect has_stranger("Julia Brandt/Mrs. Okafor", [dr_julia])
}

test "a name may have one word that its owner didn't list, but not start with it" {
  people = [james, dr_julia]
  for given in ["James Tobias", "T. James", "Sonny T.", "Julia Anne Brandt", "JA"] {
    expect not has_stranger("{given} Okafor", people)
  }

  for given in ["James Tobias Roy", "Tobias James", "M M James", "To James"] {
    expect has_stranger("{given} Okafor", people)
  }
}

test "a name among other words means nobody whom it wouldn't by itself" {
  (before, after) = each(("Attn", "MD"), ("Attn", "Esq"), ("To", "RN"))
  expect who("Julia Okafor {after}") == "Julia" and who("Mr. J. Okafor {after}") == "James"
  expect who("{before} Dr. Okafor") == "Julia" and who("Tom Okafor {after}") == ""
}

test "a name with an office word in it still counts" {
  people = [
    Names { first: "Attention", middle: "Roy", last: "Moyo" },
    Names { first: "Md", last: "Moyo" },
    Names { first: "Jo", last: "Esq" },
    Names { first: "Mia", last: "Moyo" },
  ]
  line = each("Jo Esq", "Attn: Dr. J. Esq.", "Jo Esq, MD")
  expect who(line, people) == "Jo" and not has_stranger(line, people)
  expect who("To Jo Esq", people) == "Jo" and has_stranger("Tom & Jo Esq", people)
  expect who("Attention R. Moyo", people) == "Attention"
  expect not has_stranger("Attention R. Moyo", people)
  expect who("Attention Moyo", people) == "Attention Md Mia"
  expect who("Md Moyo, MD", people) == "Md" and who("Mia M. Moyo, M.D.", people) == "Mia"
  expect who("Mia Moyo & Md", people) == "Md Mia" and who("Moyo, Mia, MD", people) == "Mia"
}

test "so does a business, which still accounts for its own words" {
  dentist = Names { ..dr_julia, businesses: ["Smile DDS", "Attention Please", "Ask J. Okafor MD"] }
  line = each("Smile, D.D.S.", "Attn: Smile DDS PhD", "Attention Please Esq", "Ask J. Okafor MD")
  expect Addressee(line, people_named([james, dentist])).is_business_of(dentist)
  expect who(line, [james, dentist]) == ""
  expect not Addressee(each("Smile", "Smile MD", "Please"), []).is_business_of(dentist)
}

test "a couple is found behind any number of words, and whatever they're called" {
  expect who("{"word ".repeat(100)} Mr. & Dr. Okafor") == "James Julia"
  expect who("To Mr. & Dr. Or", [Names { ..james, last: "Or" }, Names { ..dr_julia, last: "Or" }])
    == "James Julia"
}

test "no listed name is cut short to find a couple, and no stranger's is cut to a last name" {
  anne = Names { first: "Anne", middle: "Beth", last: "Okafor" }
  line = each(
    "Mrs. J. Okafor & Tom Smith",
    "Julia A. Okafor & Tom Smith",
    "Tom Okafor & Julia Okafor",
    "Julia Okafor c/o Okafor Plumbing",
    "Julia Okafor & Anne Smith",
    "To Mrs. J. & Tom Okafor",
  )
  expect who(line, [james, dr_julia, anne]) == "Julia"
}

test "a listed business doesn't mean those whom its name mentions" {
  plumber = Names { ..dr_julia, businesses: ["J. Okafor Plumbing"] }
  expect who("J. Okafor Plumbing Inc.", [james, plumber]) == ""
}

test "a business is known with or without its legal ending" {
  expect Addressee("The Brandt Translations, Inc.", []).is_business_of(dr_julia)
  expect not Addressee("Brandt Translations", []).is_business_of(james)
  expect not Addressee("Brandt Transport", []).is_business_of(dr_julia)
}

test "no legal ending or way to write an ampersand makes it another business" {
  ending = each(
    "Inc",
    "Incorporated",
    "LLC",
    "L.L.C.",
    "LLP",
    "L. L. P.",
    "Ltd",
    "Limited",
    "Co",
    "Company",
    "Corp",
    "Corporation",
    "Co., Ltd",
  )
  for joiner in ["&", "and", "+"] {
    expect business_key("Salt {joiner} Rye, {ending}.") == business_key("Salt & Rye")
    expect business_key("Salt {joiner} Oat, {ending}.") != business_key("Salt & Rye")
  }
}

test "a mark isn't taken for someone called And" {
  expect who("/", [Names { first: "Metin", last: "And" }]) == ""
}

test "a very long name is read in good time" {
  expect who("Julia {"Okafor ".repeat(1000)}", [james]) == ""
  expect who("&".repeat(1000), [Names { first: "Metin", last: "And" }]) == ""
}

test "any line can be read" (line: Text, person: Names) {
  set_time_limit(120s)
  if person.too_long() is not none { return }

  people = people_named([person])
  reading = Addressee(line, people)
  if spelling.words(line).is_empty() { expect not reading.has_name_of(people[0].id) }
}

// The proofs would still pass if no line met their conditions, so these try them on real lines.
test "the claim about own names covers the usual ways to write one" {
  (before, after) = each(("", ""), ("Tom Smith c/o ", ""), ("Al, ", " or Bo Ng"))
  for text in ["Julia Okafor", "J. A. Okafor", "Dr. Brandt", "Mrs. Julia Anne Okafor Jr."] {
    (name, words) = (names_in(text)[0], line_words("{before}{text}{after}"))
    claim is_written_in(name, words)
    claim is_own_name(name, alone(dr_julia)) and not is_own_name(name, alone(maya))
  }

  claim is_own_name(Written { words: ["sonny", "t", "okafor"] }, alone(james))
  claim is_own_name(Written { words: ["son", "ny", "okafor"] }, alone(james))
  claim is_own_name(Written { words: ["j", "an", "ne", "okafor"] }, alone(dr_julia))
}

test "the claim about strangers covers the usual ways to name one" {
  people = people_named([james, dr_julia, maya])
  for text in [
    "Tom",
    "John Okafor",
    "T. Okafor",
    "Mr. Tom Smith Jr.",
    "Dr. Smith",
    "JT Okafor",
    "Parents of Maya Okafor",
  ] {
    (name, line) = (names_in(text)[0], "{text} & Julia Okafor")
    claim is_written_in(name, line_words(line)) and is_unlisted(name.words, listing(people))
    claim not names_their_business(line, dr_julia)
  }

  claim mention_parents(line_words("Parents of Maya Okafor"))
}

test "those claims' exceptions leave out no line that's written forward" {
  people = listing(people_named([james, dr_julia, maya]))
  line = each("Julia Okafor", "Okafor", "Tom & Julia Okafor", "Okafor & Tom", "Okafor, Tom")
  expect not is_backward(line, people) and not ignores_comma(line, people)
  expect core_words(line) == line_words(line) and has_no_office_words(people)
}

test "the claim about strangers covers a line with its last name first" {
  people = people_named([james, dr_julia, maya])
  for line in ["Okafor, Julia & Tom", "OKAFOR JULIA & TOM", "Okafor, Tom & Julia"] {
    words = line_words(line)
    expect is_backward(line, listing(people))
    expect core_words(line) == words and line_words(spelling.trim_marks(line)) == words

    tom = Written { words: ["tom"] }
    claim is_written_in(tom, words) and is_written_in(tom, words[1..])
    claim is_unlisted(tom.words, listing(people))
    claim every cut in 2..words.size { not is_from_their_last_name(words[..cut], alone(dr_julia)) }
  }
}

test "the claim about own names covers those with an office word" {
  for (line, text, person) in [
    ("Attention Moyo", "Attention Moyo", Names { first: "Attention", last: "Moyo" }),
    ("Tom & Mrs. Jo Md", "Mrs. Jo Md", Names { first: "Jo", last: "Md" }),
    ("Attention R. Esq.", "Attention R. Esq", Names { first: "Attention", last: "Esq" }),
  ] {
    (wrapped, name, words) = (office.unwrap(line), names_in(text)[0], line_words(line))
    claim is_written_in(name, words) and is_own_name(name, alone(person))
    claim every word in wrapped.before + wrapped.after { is_their_office_word(word, person) }
    expect not wrapped.is_bare() and wrapped.before + core_words(line) + wrapped.after == words
  }
}
