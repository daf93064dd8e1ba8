// Reads a line that has a title or a suffix after the first name, as "Ng, Al (Mrs.)" and
// "Al Senior Ng" do, with that word in its usual place.
part of addressee

table long_suffix(word: Str) -> Suffix? {
  "senior" => :sr
  "junior" => :jr
  "2nd"    => :ii
  "3rd"    => :iii
  "4th"    => :iv
  else     => none
}

fn as_suffix(word: Str) -> Suffix? { Suffix.from_name(word) else long_suffix(word) }

fn is_title_or_suffix(word: Str) -> Bool {
  Title.from_name(word) is not none or as_suffix(word) is not none
}

// Returns the orders that were added, or else just the line as it's written.
fn Line.add_usual_orders(self, edit reading: Reading, people: [Listed]) -> List<Line> {
  claim every id in old reading.named { reading.named.has(id) }
  claim reading.has_stranger or not old reading.has_stranger

  reordered = @read_in_usual_order(people)
  for (_, other) in reordered { reading.add(other) }
  if reordered.is_empty() { [self] } else { reordered.map(it => it.0) }
}

// Returns each other order that the line may stand for, with its reading, if that fits someone.
fn Line.read_in_usual_order(self, people: [Listed]) -> List<(Line, Reading)> {
  movable = @words.filter(word => is_title_or_suffix(word))
  if movable.is_empty() { return [] }

  // Someone may be called Senior, so it's also tried with such a word left where it is.
  not_names = movable.filter(word => not is_in_a_name(word, people))
  written = line_words(spelling.trim_marks(@text))
  words = with_lone_words_attached(written, not_names)

  var found = List<(Line, Reading)>()
  for start in [0] + last_name_ends(words, people) {
    for moved in [copy not_names, copy movable] {
      order = words[..start] + reordered(words[start..], moved, people)
      if order == written or found.any(it => it.0.words == order) { continue }

      comma = if @comma is some(at) and order.get(at) == "and" { @comma } else { none }
      line = Line { ..copy self, text: order.join(" "), words: order, comma }
      reading = read_forward_and_backward(line, line.fitting_turns(people), people)

      // Rev may be the last name in "Dr. Al Rev", and Lee in "LEE MRS ANN". Taking either for
      // something else only counts if that makes the line just listed names.
      is_a_stretch = moved != not_names or (start == 0 and not @fitting_turns(people).is_empty())
      if reading.named.is_empty() or (reading.has_stranger and is_a_stretch) { continue }
      found.push((line, reading))
    }
  }

  found
}

// The title in "Al Ng, Mrs." is part of the name before it, so that comma is left out. The lone
// words in "Al Ng Sr. & Jr." and "Bo Li & Mr. & Mrs. Ng" are in their usual places.
fn with_lone_words_attached(words: [Text], movable: [Text]) -> List<Text> {
  var kept = List<Text>()
  for at, word in words {
    is_before_lone_word = match words[at + 1..] {
      [_, mark, next, ..] => Grammar {}.joins(mark) and Title.from_name(next) is none
      [_] => true
      else => false
    }

    is_left_out = Grammar {}.joins(word)
      and is_before_lone_word
      and movable.has(words[at + 1])
      and Suffix.from_name(words[at + 1]) is none
    if not is_left_out { kept.push(word) }
  }

  kept
}

// Reorders each of the joined names.
fn reordered(words: [Text], movable: [Text], people: [Listed]) -> List<Text> {
  var ordered = List<Text>(), start = 0
  for end in 0..=words.size {
    if end < words.size and not Grammar {}.joins(words[end]) { continue }
    ordered += reordered_name(words[start..end], movable, people)
    if end < words.size { ordered.push(words[end]) }
    start = end + 1
  }

  ordered
}

// Titles go just before its first name or initial, and suffixes at its end.
fn reordered_name(words: [Text], movable: [Text], people: [Listed]) -> List<Text> {
  last_movable = words.find_last_where(word => movable.has(word)) else return words
  for at, first in words[..last_movable] {
    if not starts_with_given_name(words[at..], people) { continue }

    moved = words[at + 1..].filter(word => movable.has(word))
    return words[..at]
      + moved.filter(word => Title.from_name(word) is not none)
      + [first]
      + words[at + 1..].filter(word => not movable.has(word))
      + moved.filter_map(word => as_suffix(word)).map(suffix => "{suffix.name}")
  }

  words
}

fn starts_with_given_name(words: [Text], people: [Listed]) -> Bool {
  words[0] == spelling.initial(words[0])
    or people.any(it => are_only_given_names(words[..1], it) or it.first_name_is_split(words))
}
