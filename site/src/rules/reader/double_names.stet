// Reads a line that has someone's present and former last names together, as "A. Ng-Li" does.
part of addressee

fn read_with_double_names(line: Line, people: [Listed]) -> Reading {
  claim every person in people {
    if plainly_name(line.words, person) { result.has_name_of(person.id) }
  }

  claim if name_someone_unlisted(line.words, people) { result.has_stranger }

  var reading = read_among_other_words(line, people)
  words = line.words
  closed_up = words.join("")
  if people.all(person => double_names(person, closed_up).is_empty()) { return reading }

  // "A. Ng-Li" is read again as if that were one more name of the Ng who was once Li. The first
  // reading is kept, since it may find other people in a name that it doesn't know.
  doubled = people.map(it => Listed { ..it, lasts: it.lasts + double_names(it, closed_up) })
  var again = read_among_other_words(line, doubled)

  // With no given name, "Ng-Li" may still be someone else's.
  if not again.has_stranger and not all_start_as_listed(words, people) { again.add_stranger() }
  reading.add_alternative(again)
  reading
}

// Joins their present last name to each former one, both ways round, if the line has a word of each
// side by side. The present one may be just an initial.
fn double_names(person: Listed, closed_up_line: Str) -> List<Name> {
  last = person.lasts[0].words
  written = person.lasts[1..].filter(former => {
    last.any(own => {
      former.words.any(was => {
        pairs = ["{own}{was}", "{was}{own}", "{spelling.initial(own)}{was}"]
        pairs.any(pair => closed_up_line.contains(pair))
      })
    })
  })

  written.flat_map(former => [Name(copy last + former.words), Name(former.words + copy last)])
}
