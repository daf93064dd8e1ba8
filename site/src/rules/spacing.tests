// A given name could mean its owner, however it was spaced on the form and on the envelope.
import ./fixtures { day, household_of, leaving, staying }
import ./household { Household }
import ./person { Names }
import ./rule { Rule }
import ./samples { Sample }

// "Or" is also a joining word.
table Part | text: Str {
  lee      | "Lee"
  ann      | "Ann"
  xiao     | "Xiao"
  t        | "T"
  a        | "A"
  or_word  | "Or"
}

table Spacing | mark: Str {
  apart       | " "
  hyphenated  | "-"
  closed_up   | ""
}

type Field = first | nickname | middle

data Parts { one: Part, two: Part, three: Part? }

fn Parts.spaced(self, spacing: Spacing, then: Spacing) -> Text {
  start = "{@one.text}{spacing.mark}{@two.text}"
  if @three is some(three) { "{start}{then.mark}{three.text}" } else { start }
}

fn Field.holding(self, name: Text, middle: Text) -> Names {
  match self {
    :first => Names { first: name, middle, last: "Ng" }
    :nickname => Names { first: "Bo", middle, last: "Ng", other_firsts: [name] }
    :middle => Names { first: "Bo", middle: name, last: "Ng" }
  }
}

fn means(family: Household, line: Str, id: Int) -> Bool {
  family.envelope_for(Sample { line, kind: :own }).people.any(it => Int(it.id) == id)
}

test "it means its owner in every kind of line" (
  parts: Parts,
  field: Field,
  listed: (Spacing, Spacing),
  written: (Spacing, Spacing),
  has_middle: Bool,
) {
  set_time_limit(120s)
  middle = if has_middle { "Roy" } else { "" }
  owner = field.holding(parts.spaced(listed.0, listed.1), middle)
  family =
    household_of([staying(owner), staying(Names { first: "Ruth", last: "Ng", titles: [:mrs] })])
  name = parts.spaced(written.0, written.1)
  given = if field == :middle { "Bo {name}" } else { "{name} {middle}" }
  for form in ["# Ng", "Dr. # Ng Jr.", "Ng, #", "Ruth & # Ng", "# & Ruth Ng", "Q. # Ng"] {
    line = form.replace("#", given)
    expect (line, means(family, line, 0)) == (line, true)
  }

  if [parts.one, parts.two].has(:or_word) or parts.three == :or_word { return }

  for form in ["# Ng", "NG #", "# & Ruth Ng", "Mrs. # Ng"] {
    letter = family.envelope_for(Sample { line: form.replace("#", given), kind: :own })
    expect (letter.line, letter.has_stranger) == (letter.line, false)
    expect letter.people.size == if form.contains("Ruth") or form.contains("Mrs") { 2 } else { 1 }
  }
}

test "no sample or rule of a leaver whose names spell it takes it away" (
  one: Part,
  two: Part,
  listed: Spacing,
  is_nickname: Bool,
  has_middle: Bool,
) {
  set_time_limit(120s)
  name = Parts { one, two, three: none }.spaced(listed, listed)
  stayer = (if is_nickname { Field.nickname } else { Field.first }).holding(name, "Roy")
  leaver = Names { first: one.text, middle: if has_middle { two.text } else { "" }, last: "Ng" }
  family = household_of([staying(stayer), leaving(leaver)])
  line = "{one.text} {two.text} Ng"
  expect not Rule(family.people[1], family.people).covers(line)
  for letter in family.envelopes().filter(it => it.line == line) {
    expect letter.outcome(day("2027-07-01")) == :unsettled
  }
}

test "middle initials may be closed up too, but a part isn't the whole" {
  john = Names { first: "John", middle: "Paul George", last: "Ng" }
  family = household_of([staying(john), staying(Names { first: "LeeAnn", last: "Ng" })])
  expect means(family, "John PG Ng", 0) and not means(family, "John PT Ng", 0)
  expect not means(family, each("Lee Ng", "Ann Ng", "Lee A. Ng", "Lee Anne Ng", "Ann & Lee Ng"), 1)
}
