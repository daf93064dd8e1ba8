// Tries a leaver's spellings on the reader, as if the customer had typed each one in.
part of rule

// `wrappings` has the office words that are in someone's name, to go before and after a spelling.
// No other changes who it means, unless it then spells one of the others' `businesses`.
data Trial {
  leaver: read Person,
  people: [Person],
  wrappings: List<(Text, Text)>,
  businesses: List<Text>,
}

fn Trial.new(leaver: Person, people: [Person]) -> Trial {
  in_names = people.flat_map(person => office.words_in(person.names))
  befores = office.openers.filter(word => in_names.has(word)) + [""]
  afters = office.closers.filter(word => in_names.has(word)) + [""]
  others = people.filter(person => person.id != leaver.id)
  Trial {
    leaver,
    people,
    wrappings: befores.flat_map(before => afters.map(after => (copy before, after))),
    businesses: others.flat_map(it => it.names.businesses).map(name => bare_key(name)),
  }
}

fn bare_key(name: Str) -> Text { office.unwrap_closed_up(business_key(name)) }

// Tries each pair with that middle name, with no title and with each of these.
fn Trial.passes(self, pairs: [Pair], titles: [Title], middle: Str) -> Bool {
  labels = titles.map(title => "{title.label}") + [""]
  pairs.all(pair => {
    labels.all(label => @spellings(pair, label, middle).all(line => @is_theirs(line)))
  })
}

// A backward line reads the same without its comma.
fn Trial.spellings(self, pair: Pair, title: Str, middle: Str) -> List<Text> {
  var suffixes: List<Text> = if pair.needs_suffix { [] } else { [""] }
  if @leaver.names.suffix is some(suffix) { suffixes.push(suffix.label) }

  given = "{title} {pair.first} {middle}"
  suffixes.flat_map(suffix => ["{given} {pair.last} {suffix}", "{pair.last}, {given} {suffix}"])
}

// After someone's name Or, "MD" would be a second person.
fn Trial.is_theirs(self, line: Str) -> Bool {
  not @businesses.has(bare_key(line))
    and not office.unwrap("{line} MD").after.is_empty()
    and @wrappings.all(((before, after)) => {
      household.means_only("{before} {line} {after}", @leaver, @people)
    })
}

// Returns the middle initials that may read differently from the rest. One may help to spell
// another name, as in "Al O. Neil", or be read as a first initial, as in "Thomas E. James".
fn Trial.telling_initials(self, pairs: [Pair]) -> List<Text> {
  lasts = @people.flat_map(person => person.names.lasts())
  var spelled = lasts.map(last => closed_up(last))
  first_words = pairs.flat_map(pair => spelling.words(pair.first))
  may_come_first = first_words.any(word => {
    Title.from_name(word) is not none or spelled.any(name => name.contains(word))
  })

  spelled += @people.flat_map(person => person.names.businesses).map(name => business_key(name))
  spelled += office.closers.map(word => closed_up(word))
  last_words = pairs.flat_map(pair => spelling.words(pair.last))
  var found = spelled.flat_map(name => unicode.graphemes(name).list().map(letter => "{letter}"))
  found = Set.of(found).keys().filter(letter => {
    joined = first_words.map(word => word + letter) + last_words.map(word => letter + word)
    joined.any(part => spelled.any(name => name.contains(part)))
  })

  found += lasts.flat_map(last => spelling.words(last))
  if may_come_first {
    firsts = @people.flat_map(person => person.names.firsts())
    found += firsts.map(first => spelling.initial(closed_up(first)))
  }

  Set.of(found.filter(word => is_initial(word))).keys().sorted()
}

fn closed_up(name: Str) -> Text { spelling.words(name).join("") }
