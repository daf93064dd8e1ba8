// Says which lines are the same, whoever is listed.
part of addressee

// Lines with the same key share an envelope, and a saved choice knows its envelope by this key, so
// it mustn't depend on who is listed. "Ng, Al" splits into the same names as "Ng/Al", but doesn't
// read the same once Al is listed.
pub fn envelope_key(line: Str) -> Text {
  core = office.unwrap(line).core
  comma = first_comma(core) else return line_key(line)
  next = line_words(spelling.trim_marks(core)).get(comma + 1) else return line_key(line)
  if Grammar {}.joins(next) { line_key(line) } else { "{line_key(line)}; comma at {comma}" }
}

// Two lines have the same key if they have the same words, split into the same names. "A. B. Ng"
// has one name, and "A/B Ng" has two.
pub fn line_key(line: Str) -> Text {
  claim result == spelling.key(line) or result.starts_with("{spelling.key(line)}: ")

  words = spelling.key(line)
  if not joining_marks.any(mark => line.contains(mark)) { return words }

  names = names_in(line)
  if names == names_in(words) { return words }
  "{words}: {names.map(name => name.key()).join(", ")}"
}

fn Written.key(self) -> Text {
  "{@titles.map(title => "{title.name}").join(" ")}|{@words.join(" ")}|{@suffix?.name else ""}"
}

fn names_in(line: Str) -> List<Written> { Grammar {}.names(line_words(line)) }
