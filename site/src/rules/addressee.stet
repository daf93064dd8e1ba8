// Reads the first line of an envelope, and says who it could mean. A detail that the envelope or
// the form leaves out never rules anyone out, since a needless question costs less than a lost
// letter.
//
// Each step adds to what the steps before it found, and has its own file in reader/. Steps 3 to 6
// each call the one before, and may call it again on another form of the line.
//
// 1. `Line.new` takes off office words such as Attn and MD, and cuts the rest into words.
// 2. `read_joined_names` splits "Al & Bo Ng" into names, and finds whom each of them fits.
// 3. `read_among_other_words` adds those in "To Al Ng RN", and anyone who is called Or or Rev.
// 4. `read_with_double_names` adds the owner of a present and a former last name, as in "A. Ng-Li".
// 5. `read_forward_and_backward` adds whoever it fits last name first, as in "NG AL".
// 6. `read_with_office_words` adds anyone who is called Md or Attention.
// 7. `add_usual_orders` adds whoever "Ng, Al (Mrs.)" would mean with that title in its usual place.
//
// Steps 4, 5 and 6 may also show that there's no stranger after all. reader/reading.stet says when.
import ./office
import ./person { Names, Person, PersonId, Suffix, Title }
import ./reader/reading { Reading }
import ./spelling

part reader/backward
part reader/businesses
part reader/double_names
part reader/fitting
part reader/joined_names
part reader/known
part reader/line
part reader/listed
part reader/misplaced
part reader/must_mean
part reader/office_words
part reader/other_words
part reader/relatives
part reader/splitting
part proofs/addressee

// `has_stranger` says that one of its names may be that of someone who isn't listed.
pub type Addressee {
  named: List<PersonId> = [],
  pub readonly has_stranger: Bool = false,
  has_parent_word: Bool = false,
  has_relatives: Bool = false,
  business_keys: List<Text> = [],
}

pub fn Addressee.new(line: Str, people: [Person]) -> Addressee {
  claim every person in people {
    if has_own_name(line, Listed(person), listing(people)) { result.has_name_of(person.id) }
  }

  claim every person in people {
    if result.is_business_of(person.names) returns is_theirs {
      is_theirs or not person.names.businesses.has(line)
    }
  }

  claim every person in people {
    if result.is_business_of(person.names) returns true { names_their_business(line, person.names) }
  }

  claim if has_unlisted_name(line, listing(people)) { result.has_stranger }
  claim if has_unlisted_name(line, listing(people)) and has_parent_word(line, listing(people)) {
    result.has_parent_word
  }

  claim if has_family_word(line, listing(people)) {
    result.has_relatives or any person in people { names_their_business(line, person.names) }
  }

  (core, listed) = (Line(line), listing(people))
  var reading = read_with_office_words(line, core, listed)
  orders = core.add_usual_orders(edit reading, listed)
  has_relatives =
    core.is_to_family(listed) or orders.any(it => it.lacks_its_couple(reading, listed))
  Addressee {
    named: reading.named,
    has_stranger: reading.has_stranger,
    has_parent_word: reading.has_parent_word,
    has_relatives,
    business_keys: core.business_keys,
  }
}

pub fn Addressee.is_business_of(self, person: Names) -> Bool {
  person.businesses.any(name => @business_keys.has(business_key(name)))
}

pub fn Addressee.has_name_of(self, id: PersonId) -> Bool { @named.has(id) }

// Says whether it may be to the parents or guardians of someone whom it names.
pub fn Addressee.is_to_parents(self) -> Bool { @has_parent_word and not @named.is_empty() }

// Says whether it may be to the family, the husband or the wife of someone whom it names.
pub fn Addressee.is_to_relatives(self) -> Bool { @has_relatives and not @named.is_empty() }
