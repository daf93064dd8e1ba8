// Splits the first line of an envelope into the names that are written on it.
part of addressee

// East Asian keyboards type the wide forms.
const wide_comma = "\u{ff0c}"
const wide_marks: List<Text> = [wide_comma, "\u{ff1b}", "\u{ff0f}", "\u{ff0b}"]
const joining_marks: List<Text> = [",", ";", "/", "+", "℅"] + wide_marks

// One person's name as a sender wrote it. `words` has the given names and then the last name.
pub data Written { titles: List<Title> = [], words: List<Text> = [], suffix: Suffix? = none }

// Returns a line's words, with "and" in place of each mark or "care of" that joins two names.
pub fn line_words(line: Str) -> List<Text> {
  var words = List<Text>()
  for at, piece in line.replace(wide_comma, ",").split_text(",") {
    next = words_between_commas(piece)
    if at > 0 and not is_suffix_of(words, next) { words.push("and") }
    words += next
  }

  words
}

// Returns where the line's words have the "and" for its first comma, if that comma joins two names.
// Marks at the line's ends aren't counted.
pub fn first_comma(line: Str) -> Int? {
  text = spelling.trim_marks(line).replace(wide_comma, ",")
  (before, some(_)) = text.cut(',') else return none
  at = line_words(before).size
  if line_words(text).get(at) == "and" { at } else { none }
}

// The comma in "Al Ng, Jr." doesn't start another name, but the second in "Al Ng, Sr., Jr." does.
fn is_suffix_of(before: [Text], after: [Text]) -> Bool {
  (some(last), some(first)) = (before.last(), after.first()) else return false
  stands_alone = after.size == 1 or Grammar {}.joins(after[1])
  stands_alone and Suffix.from_name(first) is not none and not Grammar {}.is_reserved(last)
}

fn words_between_commas(piece: Str) -> List<Text> {
  var joined = without_c_o(piece.lower_ascii())
  for mark in joining_marks {
    if joined.contains(mark) { joined = joined.replace(mark, "&") }
  }

  words = spelling.words(joined)
  if not words.has("care") { return words }
  spelling.words(" {words.join(" ")} ".replace(" in care of ", " & ").replace(" care of ", " & "))
}

// There's no c/o in "Eric/Olga Ng".
fn without_c_o(line: Str) -> Text {
  var rewritten = ""
  for at, piece in line.split_text("c/o") {
    if at > 0 {
      rewritten.add(if spelling.ends_in_word(rewritten) { "c/o" } else { "&" })
    }

    rewritten.add(piece)
  }

  rewritten
}

// Says which words are titles, suffixes or joining words. `name_words` only look like them.
data Grammar { name_words: List<Text> = [] }

fn Grammar.title(self, word: Str) -> Title? {
  if @name_words.has(word) { none } else { Title.from_name(word) }
}

fn Grammar.suffix(self, word: Str) -> Suffix? {
  if @name_words.has(word) { none } else { Suffix.from_name(word) }
}

fn Grammar.joins(self, word: Str) -> Bool { word is "and" | "or" and not @name_words.has(word) }

fn Grammar.is_reserved(self, word: Str) -> Bool {
  @joins(word) or @title(word) is not none or @suffix(word) is not none
}

fn Grammar.names(self, words: [Text]) -> List<Written> {
  claim every name: Written {
    if @name_words.is_empty() and is_written_in(name, words) { result.has(name) }
  }

  @read_names(@split_couples(@split_joint(words)))
}

fn Grammar.split_joint(self, words: [Text]) -> List<List<Text>> {
  claim every from in 0..words.size {
    every to in 0..=words.size {
      if @name_words.is_empty() and stands_apart(words, from, to) {
        any part in result { part == words[from..to] }
      }
    }
  }

  var parts = List<List<Text>>(), start = 0
  for end in 0..words.size + 1 {
    invariant 0 <= start <= end and (start == 0 or start > words.size or @joins(words[start - 1]))
    invariant every at in start..end { at < words.size and not @joins(words[at]) }

    if end < words.size and not @joins(words[end]) { continue }
    if start < end { parts.push(words[start..end]) }
    start = end + 1
  }

  parts
}

// Senders leave the "&" out of "Mr. & Mrs."
fn Grammar.split_couples(self, parts: [List<Text>]) -> List<List<Text>> {
  claim every part in parts {
    every name: Written {
      if spells(part, name) { result.has(part) }
    }
  }

  parts.flat_map(part => @split_couple(part))
}

fn Grammar.split_couple(self, part: [Text]) -> List<List<Text>> {
  claim every name: Written {
    if spells(part, name) { result.size == 1 and result[0] == part }
  }

  var pieces = List<List<Text>>(), start = 0
  for at in 1..part.size {
    groups = (@title(part[at - 1])?.group, @title(part[at])?.group)
    if groups is (some(:man), some(:woman)) | (some(:woman), some(:man)) {
      pieces.push(part[start..at])
      start = at
    }
  }

  pieces.push(part[start..])
  pieces
}

fn Grammar.read_names(self, parts: [List<Text>]) -> List<Written> {
  claim every part in parts {
    every name: Written {
      if @name_words.is_empty() and spells(part, name) { result.has(name) }
    }
  }

  var names = List<Written>()
  for part in parts {
    // In "Al Ng Sr. & Jr.", the son shares the rest of his father's name.
    if part is [only] and @suffix(only) is some(suffix) and names.last() is some(previous) {
      names.push(Written { ..previous, suffix })
    } else {
      names.push(@read_name(part))
    }
  }

  names
}

fn Grammar.read_name(self, words: [Text]) -> Written {
  claim every name: Written {
    if @name_words.is_empty() and spells(words, name) { result == name }
  }

  start = words.find_where(word => @title(word) is none) else words.size
  suffix = if words.size - start > 1 { @suffix(words[words.size - 1]) } else { none }
  end = if suffix is none { words.size } else { words.size - 1 }
  Written {
    titles: words[..start].filter_map(word => @title(word)),
    words: words[start..end],
    suffix,
  }
}
