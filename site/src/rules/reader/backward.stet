// Reads a line that has its last name first, as "NG AL B" and "Ng, Mrs. Al" do.
part of addressee

// One way to take a line as a last name and the rest. Any comma between them is left out.
data Turn { last: List<Text>, rest: List<Text>, has_comma: Bool = false }

// Says whether the line fits someone when it's read last name first.
pub fn is_backward(line: Str, people: [Listed]) -> Bool {
  claim if result { starts_with_last_name(line, people) }

  not Line(line).fitting_turns(people).is_empty()
}

// Says whether it does so with a comma after that last name, which then doesn't join two names.
pub fn ignores_comma(line: Str, people: [Listed]) -> Bool {
  claim if result {
    first_comma(Line(line).text) is not none and starts_with_last_name(line, people)
  }

  Line(line).ignores_comma(people)
}

fn Line.ignores_comma(self, people: [Listed]) -> Bool {
  @comma is not none
    and @turns(people).any(turn => turn.has_comma and @fits_when_turned(turn, people))
}

// The caller finds the turns, since that's slow, and a later step may need them too.
fn read_forward_and_backward(line: Line, turns: [Turn], people: [Listed]) -> Reading {
  proved require turns == line.fitting_turns(people)
  claim every person in people {
    if plainly_name(line.words, person)
        and line.ignores_comma(people) returns _
        and not line.ignores_comma(people) {
      result.has_name_of(person.id)
    }
  }

  claim if turns.is_empty() and name_someone_unlisted(line.words, people) { result.has_stranger }

  claim if name_someone_unlisted(line.words, people)
      and has_unlisted_after_last_name(line.text, people) {
    result.has_stranger
  }

  if turns.is_empty() { return read_with_double_names(line, people) }

  // It's still read in the order written, though a business called Ng isn't part of "Ng Al".
  words = line.words_as_written(turns)
  var reading = if may_have_names_in_order(turns, people) {
    read_with_double_names(Line { ..line, words, may_hold_business: false }, people)
  } else {
    read_joined_names(words, Grammar {}, people)
  }

  for turn in turns {
    turned = read_with_double_names(Line { ..copy line, words: turn.words() }, people)
    reading.add_alternative(turned)
  }

  // A last name may hide the name that it's put after, as "Neil, Al & O." would as "O. Neil".
  if not reading.has_stranger and line.has_unknown_name_either_way(people) {
    reading.add_stranger()
  }

  reading
}

fn Line.has_unknown_name_either_way(self, people: [Listed]) -> Bool {
  claim if name_someone_unlisted(@words, people) and has_unlisted_after_last_name(@text, people) {
    result
  }

  words = line_words(spelling.trim_marks(@text))
  last_name_ends(words, people).all(cut => not all_start_as_listed(words[cut..], people))
    and not all_start_as_listed(@words, people)
}

// If no last name ends among the given names, there's no name to look for in the order written.
fn may_have_names_in_order(turns: [Turn], people: [Listed]) -> Bool {
  own = people.flat_map(person => person.last_words())
  turns.any(turn => turn.rest.any(word => own.any(it => it.ends_with(word) or word.ends_with(it))))
}

// Leaves out a comma that's ignored.
fn Line.words_as_written(self, turns: [Turn]) -> List<Text> {
  if turns.first_where(it => it.has_comma) is some(turn) { turn.last + turn.rest } else { @words }
}

fn Line.fitting_turns(self, people: [Listed]) -> List<Turn> {
  @turns(people).filter(turn => @fits_when_turned(turn, people))
}

fn Line.turns(self, people: [Listed]) -> List<Turn> {
  words = line_words(spelling.trim_marks(@text))
  last_name_ends(words, people).map(cut => {
    has_comma = @comma == cut
    Turn { last: words[..cut], rest: words[if has_comma { cut + 1 } else { cut }..], has_comma }
  })
}

fn Line.fits_when_turned(self, turn: Turn, people: [Listed]) -> Bool {
  @could_be_given_names(turn.rest, people)
    and [Grammar {}, Grammar { name_words: @name_words(people) }].any(grammar => {
      not read_joined_names(turn.words(), grammar, people).named.is_empty()
    })
}

// Returns those whom one name of a joint line could mean, as in "Bo Li c/o NG AL".
fn Line.bearers_backward(self, name: Written, people: [Listed]) -> List<PersonId> {
  if not name.titles.is_empty() { return [] }

  last_name_ends(name.words, people).flat_map(cut => {
    turn = Turn { last: copy name.words[..cut], rest: copy name.words[cut..] }
    turned = Written { ..Grammar {}.read_name(turn.words()), suffix: name.suffix }
    if @could_be_given_names(turn.rest, people) { turned.bearers([], people) } else { [] }
  })
}

// For each listed last name that the words start with, returns where it ends, if more follows.
fn last_name_ends(words: [Text], people: [Listed]) -> List<Int> {
  claim every cut in result {
    0 < cut < words.size and any person in people { is_from_their_last_name(words[..cut], person) }
  }

  var ends = List<Int>()
  for person in people {
    for last in person.lasts {
      if end_of(last, words) is some(cut) and not ends.has(cut) { ends.push(cut) }
    }
  }

  ends
}

fn end_of(last: Name, words: [Text]) -> Int? {
  claim if result is some(cut) {
    0 < cut < words.size and is_from_last_name(words[..cut], last)
  }

  var end: Int? = none
  for cut in 1..words.size {
    written = words[..cut].join("")
    if not last.closed_up.contains(written) { break }
    if last.has_run(written) { end = cut }
  }

  end
}

// The last name goes before any suffixes, as in "Al Ng Sr. & Jr."
fn Turn.words(self) -> List<Text> {
  final =
    @rest.find_last_where(word => Suffix.from_name(word) is none and not Grammar {}.joins(word))
  end = min((final else 0) + 1, @rest.size)
  @rest[..end] + @last + @rest[end..]
}

// Any word could be a given name, unless the form shows that it's something else.
fn Line.could_be_given_names(self, words: [Text], people: [Listed]) -> Bool {
  if words.is_empty() or Grammar {}.joins(words[0]) { return false }

  listed = people.flat_map(it => it.given_words() + it.given_parts_in(words))
  given = words.filter(word => listed.has(word) or not Grammar {}.is_reserved(word))
  if given.is_empty() or given.any(word => is_to_others(word)) { return false }

  unlisted = given.filter(word => not listed.has(word) and word != spelling.initial(word))
  if unlisted.is_empty() { return true }

  not @is_a_business(people)
    and not unlisted.any(word => has_no_given_name([word], people))
    and owners_within(words.join(" "), people).is_empty()
}

fn is_to_others(word: Str) -> Bool {
  family_words.has(word) or resident_words.has(word) or parent_words.has(word)
}
