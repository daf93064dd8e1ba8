// Says whether one written name fits one listed person.
part of addressee

// Returns those whom it fits, as it stands or with one of the endings added.
fn Written.bearers(self, endings: [List<Text>], people: [Listed]) -> List<PersonId> {
  claim has_owners(result, self, people)

  var forms = endings.map(ending => Written { ..self, words: @words + ending })
  forms.push(self)
  forms += people.flat_map(person => with_initials_apart(forms, person))
  fitted = people.filter(person => forms.any(form => form.fits(person)))
  if not fitted.is_empty() or @titles.all(title => title.is_gendered()) {
    return fitted.map(person => person.id)
  }

  // Senders give people titles that they didn't list, so "Dr. Al Ng" is Al's if it's nobody else's.
  for edit form in forms { form.titles.retain(title => title.is_gendered()) }
  untitled = people.filter(person => forms.any(form => form.fits(person)))
  if not untitled.any(person => @writes_out_first_name(person)) { return [] }
  untitled.map(person => person.id)
}

// "JA Ng" is also read as "J. A. Ng", if those are this person's initials.
fn with_initials_apart(forms: [Written], person: Listed) -> List<Written> {
  person.initials.flat_map(initials => {
    forms.filter_map(form => {
      if form.words.first() != initials.join("") { return none }
      if not last_name_fits(form.words[1..], person) { return none }
      Written { ..form, words: initials + form.words[1..] }
    })
  })
}

fn Written.writes_out_first_name(self, person: Listed) -> Bool {
  given_count = @endings().find_where(ending => last_name_fits(ending, person)) else @words.size
  written_out = @words[..given_count].filter(word => word != spelling.initial(word))
  written_out.any(word => given_names_fit([word], person))
    or any at in 0..given_count { person.first_name_is_split(@words[at..given_count]) }
}

fn Written.fits(self, person: Listed) -> Bool {
  claim if is_own_name(self, person) { result }

  if group_includes(@words, person) { return true }
  if not @titles.is_empty() and not @titles.any(it => title_fits(it, person.names.titles)) {
    return false
  }

  if @suffix is some(written) and person.names.suffix is some(own) and written != own {
    return false
  }

  any at in 0..@words.size {
    last_name_fits(@words[at..], person) and given_names_fit(@words[..at], person)
  }
}

// These are lines such as "The Ng Family", "The Ngs" and "Current Resident".
fn group_includes(words: [Text], person: Listed) -> Bool {
  claim if result { is_to_a_group(words) }

  ending = words.last() else return false
  if resident_words.has(ending) { return true }
  is_family = family_words.has(ending)
  has_article = words[0] == "the"
  name = words[if has_article { 1 } else { 0 }..]
  if is_family { return last_name_fits(name[..name.size - 1], person) }
  has_article and ["s", "es"].any(plural => {
    name.join("").strip_suffix(plural) is some(single) and last_name_fits([single], person)
  })
}

// Mr. rules out only someone who's known as a woman, and the reverse. Any other title rules out
// someone who has listed their titles without it.
fn title_fits(written: Title, own: [Title]) -> Bool {
  if own.any(title => title.group == written.group) { return true }
  if written.is_gendered() { not own.any(title => title.is_gendered()) } else { own.is_empty() }
}

// Senders drop half of a name such as García-López, and close up the space in De Silva.
fn last_name_fits(written: [Text], person: Listed) -> Bool {
  claim if written.size > 0 and is_own_last_name(written, person) { result }
  claim if result { is_from_their_last_name(written, person) }

  wanted = written.join("")
  person.lasts.any(last => last.has_run(wanted))
}

// Part of one counts too.
pub fn is_a_last_name(word: Text, people: [Listed]) -> Bool {
  people.any(person => last_name_fits([word], person))
}

fn given_names_fit(written: [Text], person: Listed) -> Bool {
  claim if are_own_given_names(written, person) { result }
  claim if result and written.size > 0 and (written.size == 1 or is_an_initial(written[0])) {
    has_their_first_name(written, person)
  }

  if written.is_empty() { return true }

  person.firsts.any(first => {
    // A first name that's written out also counts further on, as in "J. Edgar Ng".
    first.is_written_out_in(written[1..])
      or fit_in_order(written, first.words, person)
      or (first.words.size != 1 and fit_in_order(written, [first.closed_up], person))
  })
}

// The first word has to fit, or the first few together, and then the rest as middle names.
fn fit_in_order(written: [Text], first: [Text], person: Listed) -> Bool {
  require written.size > 0
  claim if first.size > 0 and stands_for(written[0], first[0]) {
    result or not are_own_middle(written[1..], first[1..], person)
  }

  claim every cut in 1..=written.size {
    if first.size > 0 and written[..cut].join("") == first[0] {
      result or not are_own_middle(written[cut..], [], person)
    }
  }

  claim if result and first.size > 0 {
    could_be_one(written[0], first[0]) or start_by_spelling(written, first[0])
  }

  own = first + person.middle.words
  if own.is_empty() { return false }

  (word_fits(written[0], own[0]) and fit_in_middle(written[1..], own[1..], person))
    or ends_spelling(own[0], written).any(end => fit_in_middle(written[end..], own[1..], person))
}

// Each word has to be among their later names, if a middle name is known.
fn fit_in_middle(written: [Text], later: [Text], person: Listed) -> Bool {
  claim result
    or (not person.middle.words.is_empty()
      and written.join("") != person.middle.closed_up
      and any word in written {
        every other in later { not stands_for(word, other) }
      })

  middle = person.middle
  if middle.words.is_empty() or written.join("") == middle.closed_up { return true }

  known = later + spare_last_names(person)
  unknown = written.filter(word => not known.any(it => word_fits(word, it)))
  if unknown.is_empty() { return true }

  initials = middle.words.map(word => spelling.initial(word)).join("")
  respaced = Name(later).parts_in(written)
  unknown.all(word => word == initials or respaced.has(word))
}

// A former last name, or the first half of a double one, is often written as a middle name.
fn spare_last_names(person: Listed) -> List<Text> {
  var spare = person.lasts[0].words
  _ = spare.pop()
  spare + person.lasts[1..].flat_map(name => name.words)
}

fn word_fits(written: Str, own: Str) -> Bool {
  claim result == could_be_one(written, own)

  written == own or written == spelling.initial(own) or own == spelling.initial(written)
}
