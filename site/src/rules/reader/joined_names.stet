// Reads each of the names that a line joins, with the words that they share.
part of addressee

fn read_joined_names(words: [Text], grammar: Grammar, people: [Listed]) -> Reading {
  claim every person in people {
    if grammar.name_words.is_empty() and plainly_name(words, person) {
      result.has_name_of(person.id)
    }
  }

  claim if grammar.name_words.is_empty() and name_someone_unlisted(words, people) {
    result.has_stranger
  }

  names = grammar.names(words)
  var reading = Reading(), candidates = List<Set<PersonId>>()
  for at in 0..names.size {
    invariant every done in 0..at {
      reading.has_stranger or not is_unlisted(names[done].words, people)
    }

    one = read_one_name(names, at, people)
    reading.add(one)

    // A bare last name may be the same person's, as in "Al Li/Ng".
    if not names[at].is_bare(people) { candidates.push(Set.of(one.named)) }
  }

  if are_too_few(candidates) { reading.add_stranger() }
  if names.size > 1 {
    reading.named += run_on(grammar.read_names(grammar.split_joint(words)), people)
  }

  prove every name in names { has_owners(reading.named, name, people) }

  reading
}

// Each name needs a person of its own, so "J. & J. Ng" needs two Js. This looks for more names than
// people among those who fit any one name.
fn are_too_few(candidates: [Set<PersonId>]) -> Bool {
  candidates.any(group => {
    candidates.count(other => other.keys().all(id => group.has(id))) > group.size
  })
}

fn read_one_name(names: [Written], at: Int, people: [Listed]) -> Reading {
  require 0 <= at < names.size
  claim has_owners(result.named, names[at], people)
  claim if is_unlisted(names[at].words, people) { result.has_stranger }

  // In "Al & Bo Ng", Al's last name is at the end of a later name.
  name = names[at]
  borrowed = names[at + 1..].flat_map(later => later.endings())
  last_names = borrowed.filter(ending => ending.size == 1 or has_no_given_name(ending, people))
  husbands = name.husbands(last_names, people)
  shared_with = if at > 0 { name.shared_with(names[at - 1], people) } else { [] }

  either = Written { ..name, titles: name.titles + shared_with }
  var bearers = either.bearers(last_names, people) + husbands
  if bearers.is_empty() and not shared_with.is_empty() {
    bearers = name.bearers(last_names, people)
  }

  var reading = Reading()
  reading.add_name(bearers)
  if not name.is_known(people) { reading.add_stranger() }
  if not husbands.is_empty() or not shared_with.is_empty() {
    reading.add_name(name.spouses(last_names, people))
  }

  reading.named += name.side_by_side(people)
  if at > 0 and bearers.is_empty() { reading.named += name.bearers_after(names[..at], people) }
  reading
}

// Each part is also read whole, and run on into the last. As "Al Bo Ng", "Al & Bo Ng" could mean
// Bo, though that doesn't show that Al is listed.
fn run_on(whole: [Written], people: [Listed]) -> List<PersonId> {
  endings = whole[whole.size - 1].endings()
  var found = List<PersonId>()
  for at, name in whole {
    found += name.bearers(if at + 1 < whole.size { endings } else { [] }, people)
  }

  found
}

fn Written.endings(self) -> List<List<Text>> { List.filled_by(@words.size, at => @words[at..]) }

// In "Al Ng & Bo" and "Al Ng & Family", the last name is at the end of an earlier name.
fn Written.bearers_after(self, earlier: [Written], people: [Listed]) -> List<PersonId> {
  endings = Set.of(earlier.flat_map(name => name.endings())).keys()
  last_names = endings.filter(ending => has_no_given_name(ending, people))
  is_family = @words is [only] and family_words.has(only)
  (if is_family { Written {} } else { self }).bearers(last_names, people)
}

// A label may have two names with nothing between them, as in "Al Ng Bo Ng".
fn Written.side_by_side(self, people: [Listed]) -> List<PersonId> {
  if @words.size > most_words_searched { return [] }

  var found = List<PersonId>()
  for cut in 2..@words.size - 1 {
    if not has_no_given_name(@words[cut - 1..cut], people) { continue }
    if has_no_given_name(@words[cut..], people) { continue }

    first = Written { titles: copy @titles, words: copy @words[..cut] }.bearers([], people)
    second = Written { ..Grammar {}.read_name(@words[cut..]), suffix: @suffix }.bearers([], people)
    if not first.is_empty() and not second.is_empty() { found += first + second }
  }

  found
}

fn has_womans_title(titles: [Title]) -> Bool { titles.any(title => title.group == :woman) }

// In "Mr. & Mrs. A. Ng", the given name may be either one's. Returns the partner's titles, if so.
fn Written.shared_with(self, previous: Written, people: [Listed]) -> List<Title> {
  if @titles.is_empty() or not previous.words.is_empty() { return [] }
  if has_no_given_name(@words, people) { [] } else { previous.titles }
}

// "Mrs. Al Ng" may be written to Al's wife. Returns those who could be that Al.
fn Written.husbands(self, borrowed: [List<Text>], people: [Listed]) -> List<PersonId> {
  if not has_womans_title(@titles) { return [] }
  candidates = people.filter(it => {
    not it.is_child and not has_womans_title(it.names.titles) and @writes_out_first_name(it)
  })

  Written { ..self, titles: [] }.bearers(borrowed, candidates)
}

// For "Mrs. Al Ng", returns whoever "Mrs. Ng" could mean, and likewise for another title.
fn Written.spouses(self, borrowed: [List<Text>], people: [Listed]) -> List<PersonId> {
  spouse = Written { titles: if has_womans_title(@titles) { [:mrs] } else { @titles } }
  has_last_name = not Written {}.bearers(@endings(), people).is_empty()
  spouse.bearers(if has_last_name { @endings() } else { borrowed }, people)
}
