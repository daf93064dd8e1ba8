// Reads a line for people whose own names have an office word, such as Md or Attention.
part of addressee

fn read_with_office_words(line: Str, core: Line, turns: [Turn], people: [Listed]) -> Reading {
  proved require core == Line(line) and turns == core.fitting_turns(people)
  claim every person in people {
    if has_own_name(line, person, people) { result.has_name_of(person.id) }
  }

  claim if has_unlisted_name(line, people) { result.has_stranger }

  wrapped = office.unwrap(line)
  prove every person in people {
    if name_with_office_words(wrapped, core.words, person) {
      not wrapped.is_bare() and if has_no_office_words(people) returns has_none { not has_none }
    }
  } by {
    office_words_are_found(person.names)
  }

  var reading = read_forward_and_backward(core, turns, people)
  if not wrapped.is_bare() and not has_no_office_words(people) {
    again = put_back_office_words(wrapped, core, reading.has_stranger, people)
    reading.add_alternative(again)
  }

  reading
}

fn has_no_office_words(people: [Listed]) -> Bool {
  people.all(person => office.words_in(person.names).is_empty())
}

// Someone may be called Attention or Md, so their name is looked for with that word put back.
fn put_back_office_words(
  wrapped: office.Wrapped,
  core: Line,
  had_stranger: Bool,
  people: [Listed],
) -> Reading {
  claim every person in people {
    if core.ignores_comma(people) returns false
        and name_with_office_words(wrapped, core.words, person) {
      result.has_name_of(person.id)
    }
  }

  written = core.words_as_written(core.fitting_turns(people))
  closers = wrapped.after.map(word => office.as_one_word(word))
  prove if core.ignores_comma(people) returns false { written == core.words }

  var reading = Reading(has_stranger: had_stranger)
  for done, person in people {
    invariant every one in people[..done] {
      reading.has_name_of(one.id) or not name_with_office_words(wrapped, written, one)
    }

    reaches = reaches_for(person.names, wrapped)
    spec earlier = reading.named
    for at, reach in reaches {
      invariant every id in earlier { reading.named.has(id) }
      invariant every tried in reaches[..at] {
        reading.has_name_of(person.id)
          or not name_once_put_back(wrapped, written, tried.0, tried.1, person)
      }

      // It's only searched, or read backward, if that one word may be what the line was missing.
      words = wrapped.before[reach.0..] + written + closers[..reach.1]
      again = if had_stranger and words.size == written.size + 1 {
        longer = Line { ..copy core, text: words.join(" "), words, comma: none }
        read_forward_and_backward(longer, longer.fitting_turns(people), people)
      } else {
        read_joined_names(words, Grammar {}, people)
      }

      if not again.has_name_of(person.id) { continue }
      reading.named.push(person.id)
      if not again.has_stranger { reading.add_alternative(again) }
    }
  }

  reading
}

// Returns the ways to put back office words that may complete this person's name.
fn reaches_for(person: Names, wrapped: office.Wrapped) -> List<(Int, Int)> {
  claim every start in 0..=wrapped.before.size {
    every end in 0..=wrapped.after.size {
      result.has((start, end)) or not reaches_their_words(wrapped, start, end, person)
    }
  }

  proof office_words_are_found(person)
  wrapped.reaches(office.words_in(person))
}
