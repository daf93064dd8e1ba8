// Splits the first line of an envelope into the names that are written on it.
part of addressee

// East Asian keyboards type the wide forms.
const wide_marks: List<Text> = ["\u{ff0c}", "\u{ff1b}", "\u{ff0f}", "\u{ff0b}"]
const joining_marks: List<Text> = [",", ";", "/", "+", "℅"] + wide_marks

// One person's name as a sender wrote it. `words` has the given names and then the last name.
data Written { titles: List<Title> = [], words: List<Text> = [], suffix: Suffix? = none }

// Two lines have the same key if they have the same words, split into the same names. "A. B. Ng"
// has one name, and "A/B Ng" has two. A saved choice knows its envelope by this key.
pub fn line_key(line: Str) -> Text {
  words = spelling.key(line)
  if not joining_marks.any(mark => line.contains(mark)) { return words }

  names = names_in(line)
  if names == names_in(words) { return words }
  "{words}: {names.map(name => name.key()).join(", ")}"
}

fn Written.key(self) -> Text {
  "{@titles.map(title => "{title.name}").join(" ")}|{@words.join(" ")}|{@suffix?.name else ""}"
}

fn names_in(line: Str) -> List<Written> { read_names(split_couples(split_joint(line_words(line)))) }

fn read_names(parts: [List<Text>]) -> List<Written> {
  var names = List<Written>()
  for part in parts {
    // The comma in "Al Ng, Jr." doesn't start another name.
    if part is [only] and Suffix.from_name(only) is some(suffix) and not names.is_empty() {
      names[names.size - 1].suffix = suffix
    } else {
      names.push(read_name(part))
    }
  }

  names
}

// Returns a line's words, with "and" in place of each mark or "care of" that joins two names.
pub fn line_words(line: Str) -> List<Text> {
  var joined = without_c_o(line.lower_ascii())
  for mark in joining_marks {
    if joined.contains(mark) { joined = joined.replace(mark, "&") }
  }

  words = spelling.words(joined)
  if not words.has("care") { return words }
  spelling.words(" {words.join(" ")} ".replace(" in care of ", " & ").replace(" care of ", " & "))
}

// There's no c/o in "Eric/Olga Ng".
fn without_c_o(line: Str) -> Text {
  var rewritten = ""
  for at, piece in line.split_text("c/o") {
    if at > 0 {
      rewritten.add(if spelling.ends_in_word(rewritten) { "c/o" } else { "&" })
    }

    rewritten.add(piece)
  }

  rewritten
}

fn split_joint(words: [Text]) -> List<List<Text>> {
  var parts: List<List<Text>> = [[]]
  for word in words {
    if word is "and" | "or" { parts.push([]) } else { parts[parts.size - 1].push(word) }
  }

  parts.filter(part => not part.is_empty())
}

// Senders leave the "&" out of "Mr. & Mrs."
fn split_couples(parts: [List<Text>]) -> List<List<Text>> {
  var split = List<List<Text>>()
  for part in parts {
    for at, word in part {
      if at == 0 or are_couple(part[at - 1], word) { split.push([]) }
      split[split.size - 1].push(word)
    }
  }

  split
}

fn are_couple(first: Str, second: Str) -> Bool {
  groups = (Title.from_name(first)?.group, Title.from_name(second)?.group)
  groups is (some(:man), some(:woman)) | (some(:woman), some(:man))
}

fn read_name(words: [Text]) -> Written {
  var name = Written { words }
  while name.words.first() is some(word) and Title.from_name(word) is some(title) {
    name.titles.push(title)
    _ = name.words.remove(0)
  }

  if name.words.size > 1 and Suffix.from_name(name.words[name.words.size - 1]) is some(suffix) {
    name.suffix = suffix
    _ = name.words.pop()
  }

  name
}
