// People as a line is compared with them. Their names are cut into words once, since reading one
// line compares each name hundreds of times, and making a rule reads hundreds of lines.
part of addressee

// A first name, a nickname, a middle name or a last name.
pub type Name { pub readonly words: List<Text>, pub readonly closed_up: Text }
  claim @closed_up == @words.join("")

fn Name.new(words: [Text]) -> Name { Name { words, closed_up: words.join("") } }

pub fn Name.from(text: Str) -> Name { Name(spelling.words(text)) }

// For "de la Cruz", returns "delacruz", "lacruz" and "cruz".
pub fn Name.endings(self) -> List<Text> { List.filled_by(@words.size, at => @words[at..].join("")) }

// Says whether some of its words in a row, or all of them, spell this when they're closed up.
fn Name.has_run(self, wanted: Str) -> Bool {
  // Checking the whole name, and then a run's ends, saves joining every run of a long one.
  if @closed_up == wanted { return not @words.is_empty() }
  @closed_up.contains(wanted) and any start in 0..@words.size {
    wanted.starts_with(@words[start]) and any end in start + 1..=@words.size {
      wanted.ends_with(@words[end - 1]) and @words[start..end].join("") == wanted
    }
  }
}

// Returns the words that spell it or a run of its words, as "Jo" and "Ann" do for JoAnn.
fn Name.parts_in(self, words: [Text]) -> List<Text> {
  var parts = List<Text>()
  for start in 0..words.size {
    for end in start + 1..=words.size {
      run = words[start..end].join("")
      if not @closed_up.contains(run) { break }
      if @has_run(run) { parts.extend(words[start..end]) }
    }
  }

  parts
}

// A name of one letter is never told from an initial.
fn Name.is_written_out_in(self, words: [Text]) -> Bool {
  claim if result {
    any at in 0..words.size { start_by_spelling(words[at..], @closed_up) }
  }

  @closed_up.char_count() > 1
    and any at in 0..words.size { not ends_spelling(@closed_up, words[at..]).is_empty() }
}

// Returns where the words at the start end, if they spell this one when they're closed up.
fn ends_spelling(word: Str, words: [Text]) -> List<Int> {
  claim every end: Int {
    result.has(end) == (1 <= end <= words.size and words[..end].join("") == word)
  }

  var ends = List<Int>()
  for end in 1..=words.size {
    start = words[..end].join("")
    if not word.starts_with(start) {
      prove every later in end..=words.size { words[..later].join("").starts_with(start) }
      break
    }

    if start == word { ends.push(end) }
  }

  ends
}

// `lasts` has the present last name, and then the former ones.
pub type Listed {
  id: PersonId,
  is_child: Bool,
  names: Names,
  pub readonly firsts: List<Name>,
  middle: Name,
  lasts: List<Name>,
  initials: List<List<Text>>,
}

pub fn Listed.new(person: Person) -> Listed {
  // The claims about reading start from these words, so no name may be left out or added.
  claim are_cut_from(result.firsts, [person.names.first] + person.names.other_firsts)
  claim are_cut_from(result.lasts, [person.names.last] + person.names.former_lasts)
  claim result.middle.words == spelling.words(person.names.middle)

  names = person.names
  firsts = names.firsts().map(first => Name.from(first))
  middle = Name.from(names.middle)
  Listed {
    id: person.id,
    is_child: person.is_child,
    names,
    firsts,
    middle,
    lasts: names.lasts().map(last => Name.from(last)),
    initials: firsts.flat_map(first => initials_of(first, middle)),
  }
}

spec fn are_cut_from(names: [Name], texts: [Text]) -> Bool {
  names.size == texts.size and every at, text in texts { names[at].words == spelling.words(text) }
}

pub fn listing(people: [Person]) -> List<Listed> {
  claim result.size == people.size
  claim every at, person in people {
    result[at] == Listed(person) and result[at].id == person.id and result[at].names == person.names
  }

  people.map(person => Listed(person))
}

// Mary-Jo Anne may be M. J. A. or M. A.
fn initials_of(first: Name, middle: Name) -> List<List<Text>> {
  spellings: List<List<Text>> = [first.words + middle.words, [first.closed_up] + middle.words]
  spellings.map(words => words.map(word => spelling.initial(word)))
}

pub fn Listed.all_names(self) -> List<Name> { @firsts + [@middle] + @lasts }

fn Listed.given_words(self) -> List<Text> { @firsts.flat_map(first => first.words) + @middle.words }

fn Listed.given_parts_in(self, words: [Text]) -> List<Text> {
  @firsts.flat_map(first => first.parts_in(words)) + @middle.parts_in(words)
}

// Says whether the words start with a first name of theirs in pieces, as "Lee Ann" is for LeeAnn.
fn Listed.first_name_is_split(self, words: [Text]) -> Bool {
  claim if result { has_their_first_name(words, self) }

  @firsts.any(first => {
    ends_spelling(first.closed_up, words).any(end => end > 1)
      or (first.words.size > 1 and ends_spelling(first.words[0], words).any(end => end > 1))
  })
}

pub fn Listed.last_words(self) -> List<Text> { @lasts.flat_map(last => last.words) }

fn is_in_a_name(word: Str, people: [Listed]) -> Bool {
  people.any(person => person.given_words().has(word) or person.last_words().has(word))
}
