// Finds the middle initials that may read differently from the rest, so that each is tried by
// itself. One too many only costs time, but one that's missed could let a rule take someone's mail.
part of rule

// These are the names that a rule's middle initial may stand between.
data Neighbors { firsts: List<Name>, lasts: List<Name> }

fn telling_initials(pairs: [Pair], leaver: Person, people: [Person]) -> List<Text> {
  listed = listing(people)
  neighbors = Neighbors {
    firsts: pairs.map(pair => Name.from(pair.first)),
    lasts: pairs.map(pair => Name.from(pair.last)),
  }

  // The initial may be a word of someone's last name, as in "Al O. Ng" when there's an Al O.
  var found = listed.flat_map(person => person.last_words())
  found += spelling_letters(neighbors, listed, people)
  if may_come_first(neighbors, leaver, listed) { found += first_initials(listed) }
  Set.of(found.filter(word => is_initial(word))).keys().sorted()
}

// Returns the letters that may spell something else, once they're closed up with a neighbor.
fn spelling_letters(neighbors: Neighbors, listed: [Listed], people: [Person]) -> List<Text> {
  businesses = people.flat_map(person => person.names.businesses).map(name => business_key(name))
  phrases = office.closers.map(word => word.lower_ascii()) + businesses
  endings = listed.flat_map(person => person.all_names()).flat_map(name => name.endings())
  letters_in(phrases + endings).filter(letter => {
    helps_spell_phrase(letter, neighbors, phrases) or helps_spell_name(letter, neighbors, endings)
  })
}

fn letters_in(texts: [Text]) -> List<Text> {
  joined = texts.join("")
  Set.of(unicode.graphemes(joined).list().map(letter => "{letter}")).keys()
}

// "Al Q. Ng" may be a business called Al Q Ng, and "Ng, Al M. D." ends in an office word.
fn helps_spell_phrase(letter: Str, neighbors: Neighbors, phrases: [Text]) -> Bool {
  after_first = neighbors.firsts.flat_map(first => first.words.map(word => word + letter))
  before_last = neighbors.lasts.flat_map(last => last.words.map(word => letter + word))
  (after_first + before_last).any(joined => phrases.any(phrase => phrase.contains(joined)))
}

// A name is spelled from the word just before the initial on, as Anna is in "Ann A. Ng", or else
// from the initial on, as O'Neil is in "Al O. Neil".
fn helps_spell_name(letter: Str, neighbors: Neighbors, endings: [Text]) -> Bool {
  words_before = neighbors.firsts.filter_map(first => first.words.last())
  words_after = neighbors.lasts.flat_map(last => last.words)
  words_before.any(word => endings.any(ending => ending.contains(word + letter)))
    or words_after.any(word => endings.any(ending => ending.starts_with(letter + word)))
}

// Says whether the middle initial may be read as someone's first initial.
fn may_come_first(neighbors: Neighbors, leaver: Person, listed: [Listed]) -> Bool {
  // A first name may be taken for a title, which leaves "Rev E. Ng" as any E. Ng's.
  if neighbors.firsts.any(first => has_title(first.words)) { return true }

  // A title may be taken for a last name. Read backward, "Rev. Al E. Rev" has an E. Rev in it.
  if listed.any(person => has_title(person.last_words())) { return true }

  // So may the end of a first name. Read backward, "Thomas E. James" is E. James Thomas.
  first_endings = neighbors.firsts.flat_map(first => first.endings())
  if first_endings.any(ending => addressee.is_a_last_name(ending, listed)) { return true }

  // A word of their name may be taken off as an office word, so "Attention E. Ng" is "E. Ng" too.
  not office.words_in(leaver.names).is_empty()
}

fn has_title(words: [Text]) -> Bool { words.any(word => Title.from_name(word) is not none) }

fn first_initials(listed: [Listed]) -> List<Text> {
  listed.flat_map(person => person.firsts.map(first => spelling.initial(first.closed_up)))
}
