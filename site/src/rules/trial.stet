// Tries a leaver's spellings on the reader, as if the customer had typed each one in.
part of rule

// `wrappings` has the office words that are in someone's name, to go before and after a spelling.
// No other changes who it means, unless it then spells one of the others' `businesses`.
data Trial {
  leaver: read Person,
  people: [Person],
  wrappings: List<(Text, Text)>,
  businesses: List<Text>,
}

fn Trial.new(leaver: Person, people: [Person]) -> Trial {
  in_names = people.flat_map(person => office.words_in(person.names))
  befores = office.openers.filter(word => in_names.has(word)) + [""]
  afters = office.closers.filter(word => in_names.has(word)) + [""]
  others = people.filter(person => person.id != leaver.id)
  Trial {
    leaver,
    people,
    wrappings: befores.flat_map(before => afters.map(after => (copy before, after))),
    businesses: others.flat_map(it => it.names.businesses).map(name => bare_key(name)),
  }
}

fn bare_key(name: Str) -> Text { office.unwrap_closed_up(business_key(name)) }

// Tries each pair with that middle name, with no title and with each of these.
fn Trial.passes(self, pairs: [Pair], titles: [Title], middle: Str) -> Bool {
  labels = titles.map(title => "{title.label}") + [""]
  pairs.all(pair => {
    labels.all(label => @spellings(pair, label, middle).all(line => @is_theirs(line)))
  })
}

fn Trial.spellings(self, pair: Pair, title: Str, middle: Str) -> List<Text> {
  var suffixes: List<Text> = if pair.needs_suffix { [] } else { [""] }
  if @leaver.names.suffix is some(suffix) { suffixes.push(suffix.label) }

  given = "{title} {pair.first} {middle}"
  names = ["{given} {pair.last}", "{pair.last} {given}", "{pair.last}, {given}"]
  suffixes.flat_map(suffix => names.map(name => "{name} {suffix}"))
}

// After someone's name Or, "MD" would be a second person.
fn Trial.is_theirs(self, line: Str) -> Bool {
  not @businesses.has(bare_key(line))
    and not office.unwrap("{line} MD").after.is_empty()
    and @wrappings.all(((before, after)) => {
      addressee.means_only("{before} {line} {after}", @leaver, @people)
    })
}
