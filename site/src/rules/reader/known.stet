// Says whether a name is known to be a listed person's, or may be a stranger's.
part of addressee

// "Parents of Al Ng" could be Al's, and so could "A. Li" in "A. Li & Al Ng", but that doesn't show
// that it's nobody else's. For that, its own words have to be one listed name, or the start of one.
fn Written.is_known(self, people: [Listed]) -> Bool {
  claim if is_unlisted(@words, people) { not result }

  ending = @words.last() else return true
  if resident_words.has(ending) { return false }
  if has_no_given_name(@words, people) { return true }
  if @words[0] == "the" and has_no_given_name(@words[1..], people) { return true }
  people.any(it => is_whole_name(@words, it) or is_start_of_name(@words, it))
}

// Says whether each of a line's names is known, or at least starts with someone's first name.
fn all_start_as_listed(words: [Text], people: [Listed]) -> Bool {
  claim if name_someone_unlisted(words, people) { not result }

  Grammar {}.names(words).all(name => {
    name.is_known(people)
      or people.any(
        it => are_only_given_names(name.words[..1], it) or it.first_name_is_split(name.words)
      )
  })
}

fn has_no_given_name(words: [Text], people: [Listed]) -> Bool {
  people.any(person => last_name_fits(words, person) or group_includes(words, person))
}

fn Written.is_bare(self, people: [Listed]) -> Bool {
  @titles.is_empty() and has_no_given_name(@words, people)
}

fn is_whole_name(words: [Text], person: Listed) -> Bool {
  claim if is_not_theirs(words, person) { not result }

  any at in 1..words.size {
    last_name_fits(words[at..], person) and are_only_given_names(words[..at], person)
  }
}

// A last word that's written out, and isn't one of theirs, may be a stranger's last name.
fn is_start_of_name(words: [Text], person: Listed) -> Bool {
  claim if is_not_theirs(words, person) { not result }

  ending = words.last() else return false
  are_only_given_names(words, person)
    and (words.size == 1
      or ending == spelling.initial(ending)
      or not not_given_to(words, person).has(ending))
}

// One word may be a middle name that they didn't list, or an initial before their first name.
fn are_only_given_names(words: [Text], person: Listed) -> Bool {
  claim if result {
    words.size > 0 and (has_their_first_name(words, person) or are_their_initials(words[0], person))
  }

  start = words.first() else return false
  if words.size == 1 and person.initials.any(it => it.join("") == start) { return true }

  (start == spelling.initial(start)
      or given_names_fit(words[..1], person)
      or person.first_name_is_split(words))
    and given_names_fit(words, person)
    and not_given_to(words, person).size <= 1
}

// Returns the words that aren't among their given names.
fn not_given_to(words: [Text], person: Listed) -> List<Text> {
  (own, respaced) = (person.given_words(), person.given_parts_in(words))
  words.filter(word => not respaced.has(word) and not own.any(it => word_fits(word, it)))
}
