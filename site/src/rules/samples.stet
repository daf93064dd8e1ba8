// Makes up the names that senders are likely to write for a household.
import ./addressee { envelope_key }
import ./person { Names, Person, PersonId, Title }
import ./spelling { dotted_initial }

part proofs/samples

pub table Kind | label: Str {
  full         | "Full name"
  initials     | "Initials"
  title        | "Title"
  former       | "Other name"
  business     | "Business"
  joint        | "Joint name"
  family       | "Family"
  own          | "Added by you"
}

// `made_for` has the people whose names the line was made from. It may fit others too.
pub data Sample { line: Text, kind: Kind, made_for: List<PersonId> = [] }

// A line that had a choice when the people were last edited. It may no longer be made up, so it's
// read as if it were typed.
pub data NotedLine { line: Text, kind: Kind }

// A proof knows nothing of a call that doesn't return, so this says that these do.
pub spec fn read_the_same(a: Str, b: Str) -> Bool {
  envelope_key(a) returns _ and envelope_key(b) returns _ and envelope_key(a) == envelope_key(b)
}

// The lines that everyone can count on getting an envelope for.
pub spec fn is_usual_for(line: Str, names: Names) -> Bool {
  names.businesses.has(line)
    or (any last in [names.last] + names.former_lasts {
      (any first in [names.first] + names.other_firsts {
        line == "{first} {last}"
          or (spelling.initial(first) returns _ and line == "{spelling.initial(first)}. {last}")
      })
        or any title in names.titles {
          line == "{title.label} {last}" or line == "{title.label} {names.first} {last}"
        }
    })
}

// Lines that read the same are one sample, so that they can't be sorted two ways.
pub fn generate(
  people: [Person],
  own_lines: [Text],
  noted_lines: [NotedLine] = [],
) -> List<Sample> {
  claim every later in 0..result.size {
    every earlier in 0..later { not read_the_same(result[earlier].line, result[later].line) }
  }

  // Merging loses no line, and nobody whom a line was made for.
  claim made_up(people) returns _
  claim every made in made_up(people) {
    any sample in result { sample.covers(made) }
  }

  claim every line in own_lines {
    any sample in result { read_the_same(sample.line, line) }
  }

  claim every name in noted_lines {
    any sample in result { read_the_same(sample.line, name.line) }
  }

  // A typed line isn't made for anyone, so a stranger in it still counts.
  claim every sample in result {
    sample.made_for.is_empty()
      or any made in made_up(people) { read_the_same(sample.line, made.line) }
  }

  all = made_up(people)
    + own_lines.map(line => Sample { line, kind: :own })
    + noted_lines.map(name => Sample { line: name.line, kind: name.kind })
  keys = all.map(sample => envelope_key(sample.line))
  by_key = merge(all, keys)
  prove every at, sample in all {
    envelope_key(sample.line) returns _ and envelope_key(sample.line) == keys[at]
  }

  prove every key, merged in by_key {
    envelope_key(merged.line) returns _ and envelope_key(merged.line) == key
  }

  prove every sample in all {
    any merged in by_key.values() { merged.covers(sample) }
  }

  by_key.values()
}

// Keeps the first sample with each key, made for everyone whom any of them was made for.
fn merge(all: [Sample], keys: [Text]) -> Map<Text, Sample> {
  require keys.size == all.size
  claim is_merged(result, all, keys, all.size)

  var by_key = Map<Text, Sample>()
  for at, sample in all {
    invariant is_merged(by_key, all, keys, at)

    edit kept = by_key.get_or_insert(keys[at], Sample { ..sample, made_for: [] })
    kept.made_for += sample.made_for
  }

  by_key
}

pub spec fn Sample.covers(self, other: Sample) -> Bool {
  read_the_same(@line, other.line) and every id in other.made_for { @made_for.has(id) }
}

pub fn made_up(people: [Person]) -> List<Sample> {
  claim every person in people {
    every line: Text {
      if is_usual_for(line, person.names) {
        any sample in result { sample.line == line and sample.made_for.has(person.id) }
      }
    }
  }

  claim every one in people {
    every other in people {
      if one.id != other.id and not one.is_child and not other.is_child {
        any sample in result {
          sample.made_for.has(one.id) and sample.made_for.has(other.id)
        }
      }
    }
  }

  claim every person in people {
    people.size < 2 or any sample in result {
      sample.line == "The {person.names.last} Family" and sample.made_for.has(person.id)
    }
  }

  var all = people.flat_map(person => personal_samples(person))
  all += joint_samples(people.filter(person => not person.is_child))
  all + family_samples(people)
}

fn personal_samples(person: Person) -> List<Sample> {
  claim every line: Text {
    if is_usual_for(line, person.names) {
      any sample in result { sample.line == line and sample.made_for.has(person.id) }
    }
  }

  as_samples(full_lines(person.names), :full, person.id)
    + as_samples(initial_lines(person.names), :initials, person.id)
    + as_samples(title_lines(person.names), :title, person.id)
    + as_samples(former_lines(person.names), :former, person.id)
    + as_samples(person.names.businesses, :business, person.id)
}

fn as_samples(lines: [Text], kind: Kind, id: PersonId) -> List<Sample> {
  claim every line in lines {
    any sample in result { sample.line == line and sample.made_for.has(id) }
  }

  lines.map(line => Sample { line, kind, made_for: [id] })
}

// A leaver may have no rule, so each usual way to write their name needs an envelope.
fn full_lines(names: Names) -> List<Text> {
  claim any line in result { line == "{names.first} {names.last}" }

  var lines: List<Text> = ["{names.first} {names.last}"]
  if spelling.has_words(names.middle) {
    lines.push("{names.first} {dotted_initial(names.middle)} {names.last}")
    lines.push("{names.first} {names.middle} {names.last}")
  }

  if names.suffix is some(suffix) { lines += lines.map(line => "{line} {suffix.label}") }
  lines
}

fn initial_lines(names: Names) -> List<Text> {
  claim any line in result { line == "{spelling.initial(names.first)}. {names.last}" }

  var lines: List<Text> = ["{dotted_initial(names.first)} {names.last}"]
  if spelling.has_words(names.middle) {
    lines.push("{dotted_initial(names.first)} {dotted_initial(names.middle)} {names.last}")
  }

  lines
}

fn title_lines(names: Names) -> List<Text> {
  claim every title in names.titles { has_titled(result, title, names.first, names.last) }

  var lines = List<Text>()
  for title in names.titles {
    lines.push("{title.label} {names.first} {names.last}")
    lines.push("{title.label} {dotted_initial(names.first)} {names.last}")
    lines.push("{title.label} {names.last}")
  }

  lines
}

fn former_lines(names: Names) -> List<Text> {
  claim every last in [names.last] + names.former_lasts {
    every first in [names.first] + names.other_firsts { has_if_former(result, first, last, names) }
  }

  claim every last in names.former_lasts {
    every title in names.titles { has_titled(result, title, names.first, last) }
  }

  var lines = List<Text>()
  for last in names.lasts() {
    for first in names.firsts() {
      if first == names.first and last == names.last { continue }
      lines.push("{first} {last}")
      lines.push("{dotted_initial(first)} {last}")
    }
  }

  for last in names.former_lasts {
    for title in names.titles {
      lines.push("{title.label} {names.first} {last}")
      lines.push("{title.label} {last}")
    }
  }

  lines
}

// The form doesn't ask who is a couple, so any two adults may get a letter together.
fn joint_samples(adults: [Person]) -> List<Sample> {
  claim every later in 0..adults.size {
    every earlier in 0..later { has_pair(result, adults[earlier], adults[later]) }
  }

  var samples = List<Sample>()
  for at, second in adults {
    spec before = samples
    for done, first in adults[..at] {
      invariant every sample in before { samples.has(sample) }
      invariant every earlier in 0..done { has_pair(samples, adults[earlier], second) }

      made_for: List<PersonId> = [first.id, second.id]
      samples.push(Sample { line: joint_line(first.names, second.names), kind: :joint, made_for })
      if couple_line(first.names, second.names, is_first_pair: at == 1) is some(line) {
        samples.push(Sample { line, kind: :joint, made_for })
      }
    }
  }

  samples
}

fn joint_line(a: Names, b: Names) -> Text {
  start = if a.last == b.last { a.first } else { "{a.first} {a.last}" }
  "{start} & {b.first} {b.last}"
}

// Only a likely couple is written to by titles alone: a Mr. and a Mrs., or the first two adults.
fn couple_line(a: Names, b: Names, is_first_pair: Bool) -> Text? {
  if a.last != b.last { return none }
  titles = a.titles + b.titles
  if titles.has(:mr) and titles.has(:mrs) { return "Mr. & Mrs. {a.last}" }
  if not is_first_pair { return none }
  "{(try a.titles.first()).label} & {(try b.titles.first()).label} {a.last}"
}

fn family_samples(people: [Person]) -> List<Sample> {
  if people.size < 2 { return [] }
  people.map(it => Sample { line: "The {it.names.last} Family", kind: :family, made_for: [it.id] })
}
