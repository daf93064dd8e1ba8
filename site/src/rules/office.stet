// Offices put "Attn" before a name and "M.D." after it. Neither says whose the letter is.
import ./addressee { line_words }
import ./person { Names }
import ./spelling

pub const openers: List<Text> = ["Attn", "Attention"]
pub const closers: List<Text> = ["MD", "PhD", "DDS", "Esq"]

// "D.D.S." is three words.
const longest_closer = 3

// A line, and the office words that were taken off its ends, in the order written.
pub data Wrapped { before: List<Text> = [], core: Text, after: List<Text> = [] }

pub fn unwrap(line: Str) -> Wrapped {
  claim if result.before.is_empty() and result.after.is_empty() { result.core == line }

  var wrapped = Wrapped { core: line }
  while cut_opener(wrapped.core) is some((opener, rest)) {
    wrapped.before.push(opener)
    wrapped.core = rest
  }

  while cut_closer(wrapped.core) is some((rest, closer)) {
    wrapped.after.insert(0, closer)
    wrapped.core = rest
  }

  wrapped
}

fn cut_opener(line: Str) -> (Text, Text)? {
  (start, rest) = spelling.cut_first_word(line)
  if not is_among(start, openers) or not spelling.has_words(rest) { return none }
  (spelling.key(start), "{spelling.trim_marks(rest)}")
}

// The letters in "Al Ng & M. D." or "Al Ng c/o M. D." are a second person's initials.
fn cut_closer(line: Str) -> (Text, Text)? {
  var rest = line
  for _ in 0..longest_closer {
    rest = spelling.without_last_word(rest)
    end = line[rest.size..]
    if is_among(end, closers) {
      if line_words(rest).last() is none | some("and" | "or") { return none }
      return ("{spelling.trim_marks(rest)}", spelling.key(end))
    }
  }

  none
}

fn is_among(text: Str, known: [Text]) -> Bool {
  closed_up = spelling.words(text).join("")
  known.any(word => word.lower_ascii() == closed_up)
}

// Returns the line as it's written, and with any number of its office words taken off.
pub fn forms(line: Str) -> List<Text> {
  claim result.has(line)

  wrapped = unwrap(line)
  var all: List<Text> = [line]
  if wrapped.core != line { all += [wrapped.core] + wrapped.keeping(openers + closers) }
  all
}

pub fn Wrapped.is_bare(self) -> Bool { @before.is_empty() and @after.is_empty() }

// Returns each longer form of the core that reaches out just as far as one of these words.
pub fn Wrapped.keeping(self, kept: [Text]) -> List<Text> {
  @reaches(kept).map(((start, end)) => (@before[start..] + [@core] + @after[..end]).join(" "))
}

// Returns where each of those forms starts in `before`, and where it ends in `after`.
pub fn Wrapped.reaches(self, kept: [Text]) -> List<(Int, Int)> {
  claim every start in 0..=@before.size {
    every end in 0..=@after.size {
      result.has((start, end)) or not @reaches_to(start, end, kept)
    }
  }

  var found = List<(Int, Int)>()
  for start in 0..@before.size + 1 {
    spec earlier = found
    for end in 0..@after.size + 1 {
      invariant every reach in earlier { found.has(reach) }

      if @reaches_to(start, end, kept) { found.push((start, end)) }
    }
  }

  found
}

pub fn Wrapped.reaches_to(self, start: Int, end: Int, kept: [Text]) -> Bool {
  (start < @before.size or end > 0)
    and (start == @before.size or is_kept(@before[start], kept))
    and (end == 0 or is_kept(@after[end - 1], kept))
}

// "M.D." is taken off as "m d", but is "md" in someone's name.
pub fn as_one_word(word: Str) -> Text { word.replace(" ", "") }

fn is_kept(word: Str, kept: [Text]) -> Bool {
  kept.any(it => it.lower_ascii() == as_one_word(word))
}

// Returns the office words that are part of someone's name, as Md and Attention can be.
pub fn words_in(person: Names) -> List<Text> {
  claim every word in openers + closers {
    every part in [person.first, person.middle, person.last]
        + person.other_firsts
        + person.former_lasts {
      if spelling.words(part) returns own { result.has(word) or not own.has(word.lower_ascii()) }
    }
  }

  own = person.all_parts().flat_map(part => spelling.words(part))
  prove every part in person.all_parts() {
    spelling.words(part) returns _ and every word in spelling.words(part) { own.has(word) }
  }

  runs = closed_up_runs(own)
  (openers + closers).filter(word => own.has(word.lower_ascii()) or runs.has(word.lower_ascii()))
}

fn closed_up_runs(words: [Text]) -> List<Text> {
  var runs = List<Text>()
  for start in 0..words.size {
    for end in start + 2..=min(start + longest_closer, words.size) {
      runs.push(words[start..end].join(""))
    }
  }

  runs
}

// Takes them off the ends of text that has no spaces, such as a business's key.
pub fn unwrap_closed_up(text: Str) -> Text {
  var rest = text
  while openers.filter_map(word => rest.strip_prefix(word.lower_ascii())).first() is some(shorter) {
    rest = shorter
  }

  while closers.filter_map(word => rest.strip_suffix(word.lower_ascii())).first() is some(shorter) {
    rest = shorter
  }

  "{rest}"
}
