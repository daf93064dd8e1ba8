// Finds listed names, couples and businesses that stand among other words, as in "To Al Ng RN".
part of addressee

// Each search within a line looks at no more words than this, since trying every part of a longer
// one would be slow. It's enough for two names.
const most_words_searched = 20

fn read_among_other_words(line: Line, people: [Listed]) -> Reading {
  words = line.words
  var reading = read_joined_names(words, Grammar {}, people)

  // It's read again if a word that looks like a title, a suffix or a joining word may be a name.
  name_words = line.name_words(people)
  if not name_words.is_empty() {
    reading.named += read_joined_names(words, Grammar { name_words }, people).named
  }

  // A listed business accounts for all of its own words, whoever they mention.
  if reading.has_stranger and not line.is_a_business(people) {
    unknown = Grammar {}.names(words).filter(name => not name.is_known(people))
    reading.named += unknown.flat_map(name => name.bearers_within(people))
    reading.named += unknown.flat_map(name => line.bearers_backward(name, people))
    if line.may_hold_business { reading.named += owners_within(line.text, people) }
    reading.named += couples_within(words, Grammar {}, people)
    if not name_words.is_empty() {
      reading.named += couples_within(words, Grammar { name_words }, people)
    }
  }

  // The form doesn't say that someone's parents are listed.
  if not reading.has_stranger and speaks_of_parents(words, people) { reading.add_stranger() }
  reading
}

// Returns those whose name is part of this one, as in "To A. Ng RN". A last name by itself
// doesn't count, or "Tom Ng" would mean every Ng.
fn Written.bearers_within(self, people: [Listed]) -> List<PersonId> {
  runs_of(@words).flat_map(run => {
    var part = Grammar {}.read_name(run)
    if @words.starts_with(run) { part.titles += @titles }
    is_last_name = people.any(person => last_name_fits(part.words, person))
    if is_last_name and part.titles.is_empty() { [] } else { part.bearers([], people) }
  })
}

// A couple share their words, so "To Mr. & Mrs. Ng RN" is read again without those at its ends.
// Only a name that isn't known is cut, and never from its title or down to a bare last name.
fn couples_within(words: [Text], grammar: Grammar, people: [Listed]) -> List<PersonId> {
  are_known = grammar.names(words).map(name => name.is_known(people))
  var starts: List<Int> = [0], ends: List<Int> = [words.size]
  for cut in max(1, words.size - most_words_searched)..words.size {
    if grammar.joins(words[cut - 1]) or grammar.joins(words[cut]) { continue }
    if are_known[grammar.names(words[..cut]).size - 1] { continue }
    if grammar.title(words[cut - 1]) is none { starts.push(cut) }
    if ends_last_name(words, cut, people) { ends.push(cut) }
  }

  var found = List<PersonId>()
  for start in starts {
    for end in ends.filter(end => start < end <= start + most_words_searched) {
      kept = grammar.names(words[start..end])

      // One name with no title means just its bearers, whom `bearers_within` finds.
      if kept is [only] and only.titles.is_empty() { continue }
      if start > 0 and kept[0].is_bare(people) { continue }
      if end < words.size and kept[kept.size - 1].is_bare(people) { continue }
      found += read_joined_names(words[start..end], grammar, people).named
    }
  }

  found
}

fn ends_last_name(words: [Text], at: Int, people: [Listed]) -> Bool {
  has_no_given_name(words[at - 1..at], people) and not has_no_given_name(words[at..at + 1], people)
}

fn runs_of(words: [Text]) -> List<List<Text>> {
  if words.size > most_words_searched { return [] }

  var runs = List<List<Text>>()
  for end in 1..=words.size {
    for start in 0..end { runs.push(words[start..end]) }
  }

  runs
}
