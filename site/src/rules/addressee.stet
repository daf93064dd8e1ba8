// Reads the first line of an envelope, and says who it could mean. A detail that the envelope or
// the form leaves out never rules anyone out, since a needless question costs less than a lost
// letter.
import ./office
import ./person { Names, Person, PersonId, Suffix, Title }
import ./spelling

part reader/backward
part reader/businesses
part reader/double_names
part reader/fitting
part reader/joined_names
part reader/known
part reader/line
part reader/listed
part reader/misplaced
part reader/must_mean
part reader/office_words
part reader/other_words
part reader/relatives
part reader/splitting
part proofs/addressee

// `has_stranger` says that one of its names may be that of someone who isn't listed.
pub type Addressee {
  named: List<PersonId> = [],
  pub readonly has_stranger: Bool = false,
  has_parent_word: Bool = false,
  has_relatives: Bool = false,
  business_keys: List<Text> = [],
}

pub fn Addressee.new(line: Str, people: [Person]) -> Addressee {
  claim every person in people {
    if has_own_name(line, Listed(person), listing(people)) { result.has_name_of(person.id) }
  }

  claim every person in people {
    if result.is_business_of(person.names) returns is_theirs {
      is_theirs or not person.names.businesses.has(line)
    }
  }

  claim every person in people {
    if result.is_business_of(person.names) returns true { names_their_business(line, person.names) }
  }

  claim if has_unlisted_name(line, listing(people)) { result.has_stranger }
  claim if has_unlisted_name(line, listing(people)) and has_parent_word(line, listing(people)) {
    result.has_parent_word
  }

  claim if has_family_word(line, listing(people)) {
    result.has_relatives or any person in people { names_their_business(line, person.names) }
  }

  (core, listed) = (Line(line), listing(people))
  var reading = read_as_written(line, core, listed)
  reading.widen(core, listed)
  reading
}

// Adds whoever the line would mean in its usual order, and notes whether it's to their relatives.
fn Addressee.widen(edit self, line: Line, people: [Listed]) {
  claim every id in old @named { @named.has(id) }
  claim @has_stranger or not old @has_stranger
  claim @has_parent_word == old @has_parent_word and @business_keys == old @business_keys
  claim if mention_family(line.words, people) {
    @has_relatives or any person in people { @is_business_of(person.names) }
  }

  reordered = line.read_in_usual_order(people)
  @named += reordered.flat_map(it => it.1.named)
  if reordered.any(it => it.1.has_stranger) { @has_stranger = true }

  orders: List<Line> = if reordered.is_empty() { [line] } else { reordered.map(it => it.0) }
  @has_relatives =
    line.is_to_family(self, people) or orders.any(it => it.lacks_its_couple(self, people))
}

fn Addressee.add_name(edit self, bearers: [PersonId]) {
  @named.extend(bearers)
  if bearers.is_empty() { @has_stranger = true }
}

pub fn Addressee.is_business_of(self, person: Names) -> Bool {
  person.businesses.any(name => @business_keys.has(business_key(name)))
}

pub fn Addressee.has_name_of(self, id: PersonId) -> Bool { @named.has(id) }

// Says whether it may be to the parents or guardians of someone whom it names.
pub fn Addressee.is_to_parents(self) -> Bool { @has_parent_word and not @named.is_empty() }

// Says whether it may be to the family, the husband or the wife of someone whom it names.
pub fn Addressee.is_to_relatives(self) -> Bool { @has_relatives and not @named.is_empty() }
