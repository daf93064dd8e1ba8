// Tries a leaver's spellings on the reader, as if the customer had typed each one in.
part of rule

// `wrappings` has the office words that are in someone's name, to go before and after a spelling.
// No other changes who it means, unless it then spells one of the others' `businesses`.
data Trial {
  leaver: read Person,
  people: [Person],
  wrappings: List<(Text, Text)>,
  businesses: List<Text>,
}

fn Trial.new(leaver: Person, people: [Person]) -> Trial {
  in_names = people.flat_map(person => office.words_in(person.names))
  befores = office.openers.filter(word => in_names.has(word)) + [""]
  afters = office.closers.filter(word => in_names.has(word)) + [""]
  others = people.filter(person => person.id != leaver.id)
  Trial {
    leaver,
    people,
    wrappings: befores.flat_map(before => afters.map(after => (copy before, after))),
    businesses: others.flat_map(it => it.names.businesses).map(name => bare_key(name)),
  }
}

fn bare_key(name: Str) -> Text { office.unwrap_closed_up(business_key(name)) }

// Tries each pair with that middle name, with no title and with each of these.
fn Trial.passes(self, pairs: [Pair], titles: [Title], middle: Str) -> Bool {
  labels = titles.map(title => "{title.label}") + [""]
  pairs.all(pair => {
    labels.all(label => @spellings(pair, label, middle).all(line => @is_theirs(line)))
  })
}

fn Trial.spellings(self, pair: Pair, title: Str, middle: Str) -> List<Text> {
  var suffixes: List<Text> = if pair.needs_suffix { [] } else { [""] }
  if @leaver.names.suffix is some(suffix) { suffixes.push(suffix.label) }

  given = "{title} {pair.first} {middle}"
  names = ["{given} {pair.last}", "{pair.last} {given}", "{pair.last}, {given}"]
  suffixes.flat_map(suffix => names.map(name => "{name} {suffix}"))
}

// After someone's name Or, "MD" would be a second person.
fn Trial.is_theirs(self, line: Str) -> Bool {
  not @businesses.has(bare_key(line))
    and not office.unwrap("{line} MD").after.is_empty()
    and @wrappings.all(((before, after)) => {
      addressee.means_only("{before} {line} {after}", @leaver, @people)
    })
}

// Returns the middle initials that may read differently from the rest. One may help to spell
// another name, as in "Al O. Neil" and "Ann A. Ng", or be read as a first initial, as in
// "Thomas E. James".
fn Trial.telling_initials(self, pairs: [Pair]) -> List<Text> {
  lasts = @people.flat_map(person => person.names.lasts())
  last_words = spelling.words(lasts.join(" "))
  own_firsts = pairs.flat_map(pair => spelling.words(pair.first))
  own_lasts = pairs.flat_map(pair => spelling.words(pair.last))

  businesses = @people.flat_map(person => person.names.businesses).map(name => business_key(name))
  phrases = office.closers.map(word => closed_up(word)) + businesses
  names = @people.flat_map(person => person.names.all_parts())
  endings = names.flat_map(name => closed_up_endings(name))
  spelled = (phrases + endings).join("")
  letters = Set.of(unicode.graphemes(spelled).list().map(letter => "{letter}")).keys()

  // A name is spelled from the word just before the initial on, or else from the initial on.
  words_before = pairs.filter_map(pair => spelling.words(pair.first).last())
  var found = last_words + letters.filter(letter => {
    joined = own_firsts.map(word => word + letter) + own_lasts.map(word => letter + word)
    joined.any(part => phrases.any(phrase => phrase.contains(part)))
      or words_before.any(word => endings.any(ending => ending.contains(word + letter)))
      or own_lasts.any(word => endings.any(ending => ending.starts_with(letter + word)))
  })

  first_endings = pairs.flat_map(pair => closed_up_endings(pair.first))
  may_come_first = (own_firsts + last_words).any(word => Title.from_name(word) is not none)
    or first_endings.any(ending => addressee.is_a_last_name(ending, @people))
    or not office.words_in(@leaver.names).is_empty()
  if may_come_first {
    firsts = @people.flat_map(person => person.names.firsts())
    found += firsts.map(first => spelling.initial(closed_up(first)))
  }

  Set.of(found.filter(word => is_initial(word))).keys().sorted()
}

fn closed_up(name: Str) -> Text { spelling.words(name).join("") }

// For "de la Cruz", returns "delacruz", "lacruz" and "cruz".
fn closed_up_endings(name: Str) -> List<Text> {
  words = spelling.words(name)
  List.filled_by(words.size, at => words[at..].join(""))
}
