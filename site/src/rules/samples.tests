import ./addressee { Addressee }
import ./fixtures { james, julia, maya }

fn lines_of(kind: Kind, people: [Person]) -> List<Text> {
  generate(people, []).filter(sample => sample.kind == kind).map(sample => sample.line)
}

test "a household gets every kind of envelope" {
  people = [james, julia, maya]
  expect lines_of(:full, people)
    == ["James Okafor", "Julia Okafor", "Julia A. Okafor", "Julia Anne Okafor", "Maya Okafor"]
  expect lines_of(:initials, people) == ["J. Okafor", "J. A. Okafor", "M. Okafor"]
  expect lines_of(:title, [james]) == ["Mr. James Okafor", "Mr. J. Okafor", "Mr. Okafor"]
  expect lines_of(:former, people)
    == ["Julia Brandt", "J. Brandt", "Mrs. Julia Brandt", "Mrs. Brandt"]
  expect lines_of(:business, people) == ["Okafor & Sons"]
  expect lines_of(:joint, people) == ["James & Julia Okafor", "Mr. & Mrs. Okafor"]
  expect lines_of(:family, people) == ["The Okafor Family"]
}

test "nobody gets no mail, and one person isn't a family" {
  expect generate([], []).is_empty()
  expect generate([maya], []).map(sample => sample.line) == ["Maya Okafor", "M. Okafor"]
}

test "the name on the application is always among the samples" {
  names = Names {
    first: "Al",
    middle: each("", "Lee"),
    last: "Ng",
    suffix: each(none, some(person.Suffix.jr)),
  }

  expect lines_of(:full, [Person { ..james, names }]).has(names.full())
}

test "a joint name has both last names if they differ, and any first couple's titles" {
  partner = Person { id: PersonId(7), names: Names { first: "Al", last: "Ng", titles: [:mr] } }
  husband = Person { ..partner, names: Names { ..partner.names, last: "Okafor" } }
  expect lines_of(:joint, [james, partner]) == ["James Okafor & Al Ng"]
  expect lines_of(:joint, [james, husband]) == ["James & Al Okafor", "Mr. & Mr. Okafor"]
}

test "a line that two people share is one sample, made for both" {
  found = generate([james, julia], ["j okafor"]).filter(it => spelling.key(it.line) == "j okafor")
  expect found == [Sample { line: "J. Okafor", kind: :initials, made_for: [james.id, julia.id] }]
}

test "each sample is read as meaning the people that it was made for" {
  son = Names { first: "Jean-Luc", last: "de la Cruz", suffix: :jr, other_firsts: ["Émile"] }
  people = [james, julia, maya, Person { id: PersonId(3), names: son }]
  for sample in generate(people, []) {
    reading = Addressee(sample.line, people)
    for person in people.filter(it => sample.made_for.has(it.id)) {
      expect reading.has_name_of(person.id) or reading.is_business_of(person.names)
    }
  }
}

test "no two samples read the same" (a: Person, b: Person, own_lines: List<Text>) {
  set_time_limit(120s)
  if a.names.too_long() is not none or b.names.too_long() is not none { return }

  keys = generate([a, b, a], own_lines).map(sample => envelope_key(sample.line))
  expect Set.of(keys).size == keys.size
  expect own_lines.all(line => keys.has(envelope_key(line)))

  // Only a mark that joins two names can tell apart lines with the same words.
  made_up = generate([a, b, a], []).map(sample => sample.line)
  marks = [",", ";", "/", "+", "℅", "\u{ff0c}", "\u{ff1b}", "\u{ff0f}", "\u{ff0b}"]
  unmarked = made_up.filter(line => not marks.any(mark => line.contains(mark)))
  expect Set.of(unmarked.map(line => spelling.key(line))).size == unmarked.size
}

test "the claims about usual lines cover each kind" {
  line = each("Julia Okafor", "J. Brandt", "Mrs. Okafor", "Mrs. Julia Brandt", "Okafor & Sons")
  claim is_usual_for(line, julia.names) and not is_usual_for(line, james.names)
}
