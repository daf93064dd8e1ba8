// Makes up the names that senders are likely to write for a household.
import ./addressee { line_key }
import ./person { Names, Person, PersonId }
import ./spelling

pub table Kind | label: Str {
  full         | "Full name"
  initials     | "Initials"
  title        | "Title"
  former       | "Other name"
  business     | "Business"
  joint        | "Joint name"
  family       | "Family"
  own          | "Added by you"
}

// `made_for` has the people whose names the line was made from. It may fit others too.
pub data Sample { line: Text, kind: Kind, made_for: List<PersonId> = [] }

// Lines that read the same are one sample, so that they can't be sorted two ways.
pub fn generate(people: [Person], own_lines: [Text]) -> List<Sample> {
  var all = people.flat_map(person => personal_samples(person))
  all += joint_samples(people.filter(person => not person.is_child))
  all += family_samples(people)

  var by_key = Map<Text, Sample>()
  for sample in all {
    edit kept = by_key.get_or_insert(line_key(sample.line), Sample { ..sample, made_for: [] })
    kept.made_for += sample.made_for
  }

  for line in own_lines {
    _ = by_key.get_or_insert(line_key(line), Sample { line, kind: :own })
  }

  by_key.values()
}

fn personal_samples(person: Person) -> List<Sample> {
  Kind.all.flat_map(kind => {
    personal_lines(person.names, kind).map(line => Sample { line, kind, made_for: [person.id] })
  })
}

fn personal_lines(names: Names, kind: Kind) -> List<Text> {
  match kind {
    :full => full_lines(names)
    :initials => initial_lines(names)
    :title => title_lines(names)
    :former => former_lines(names)
    :business => names.businesses
    :joint | :family | :own => []
  }
}

fn dotted(name: Str) -> Text { "{spelling.initial(name)}." }

// The sorter forwards only the names on the card, so each usual way to write one is needed.
fn full_lines(names: Names) -> List<Text> {
  var lines: List<Text> = ["{names.first} {names.last}"]
  if spelling.has_words(names.middle) {
    lines.push("{names.first} {dotted(names.middle)} {names.last}")
    lines.push("{names.first} {names.middle} {names.last}")
  }

  if names.suffix is some(suffix) { lines += lines.map(line => "{line} {suffix.label}") }
  lines
}

fn initial_lines(names: Names) -> List<Text> {
  var lines: List<Text> = ["{dotted(names.first)} {names.last}"]
  if spelling.has_words(names.middle) {
    lines.push("{dotted(names.first)} {dotted(names.middle)} {names.last}")
  }

  lines
}

fn title_lines(names: Names) -> List<Text> {
  var lines = List<Text>()
  for title in names.titles {
    lines.push("{title.label} {names.first} {names.last}")
    lines.push("{title.label} {dotted(names.first)} {names.last}")
    lines.push("{title.label} {names.last}")
  }

  lines
}

fn former_lines(names: Names) -> List<Text> {
  var lines = List<Text>()
  for last in names.lasts() {
    for first in names.firsts() {
      if first == names.first and last == names.last { continue }
      lines.push("{first} {last}")
      lines.push("{dotted(first)} {last}")
    }
  }

  for last in names.former_lasts {
    for title in names.titles {
      lines.push("{title.label} {names.first} {last}")
      lines.push("{title.label} {last}")
    }
  }

  lines
}

// The form doesn't ask who is a couple, so any two adults may get a letter together.
fn joint_samples(adults: [Person]) -> List<Sample> {
  var samples = List<Sample>()
  for at, second in adults {
    for first in adults[..at] {
      made_for: List<PersonId> = [first.id, second.id]
      samples.push(Sample { line: joint_line(first.names, second.names), kind: :joint, made_for })
      if couple_line(first.names, second.names, is_first_pair: at == 1) is some(line) {
        samples.push(Sample { line, kind: :joint, made_for })
      }
    }
  }

  samples
}

fn joint_line(a: Names, b: Names) -> Text {
  start = if a.last == b.last { a.first } else { "{a.first} {a.last}" }
  "{start} & {b.first} {b.last}"
}

// Only a likely couple is written to by titles alone: a Mr. and a Mrs., or the first two adults.
fn couple_line(a: Names, b: Names, is_first_pair: Bool) -> Text? {
  if a.last != b.last { return none }
  titles = a.titles + b.titles
  if titles.has(:mr) and titles.has(:mrs) { return "Mr. & Mrs. {a.last}" }
  if not is_first_pair { return none }
  "{(try a.titles.first()).label} & {(try b.titles.first()).label} {a.last}"
}

fn family_samples(people: [Person]) -> List<Sample> {
  if people.size < 2 { return [] }
  people.map(it => Sample { line: "The {it.names.last} Family", kind: :family, made_for: [it.id] })
}
