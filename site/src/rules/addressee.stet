// Reads the first line of an envelope, and says who it could mean. A detail that the envelope or
// the form leaves out never rules anyone out, since a needless question costs less than a lost
// letter.
//
// A line goes through these steps, whose files are in reader/. Each adds to what the earlier ones
// found. Steps 3 to 6 each call the one before, and may call it again on another form of the line.
//
// 1. `Line.new`, in line.stet, takes off office words such as Attn, and cuts the rest into words.
// 2. `read_joined_names`, in joined_names.stet, splits "Al & Bo Ng" into names. fitting.stet finds
//    whom each of them fits, and known.stet says whether it may be a stranger's.
// 3. `read_among_other_words`, in other_words.stet, adds the Al in "To Al Ng RN", and anyone who is
//    called Or or Rev.
// 4. `read_with_double_names`, in double_names.stet, adds the Ng who was once Li to "A. Ng-Li".
// 5. `read_forward_and_backward`, in backward.stet, adds whoever it fits last name first.
// 6. `read_with_office_words`, in office_words.stet, adds anyone who is called Md or Attention.
// 7. `add_usual_orders`, in misplaced.stet, adds whoever "Ng, Al (Mrs.)" would mean with that title
//    in its usual place.
// 8. `is_to_any_adult`, in relatives.stet, adds every adult to a line for a family, a couple or
//    someone's parents.
// 9. `Addressee.could_mean`, below, adds a business's owner, and whoever a sample was made for.
//
// Any of steps 2 to 7 may find a stranger. reading.stet says when one is cleared again.
import ./office
import ./person { Names, Person, PersonId, Suffix, Title }
import ./reader/reading { Reading }
import ./spelling

part reader/backward
part reader/businesses
part reader/double_names
part reader/fitting
part reader/joined_names
part reader/keys
part reader/known
part reader/line
part reader/listed
part reader/misplaced
part reader/must_mean
part reader/office_words
part reader/other_words
part reader/relatives
part reader/splitting
part proofs/addressee

// `has_stranger` says that one of its names may be that of someone who isn't listed.
pub type Addressee {
  line: Line,
  made_for: List<PersonId>,
  named: List<PersonId>,
  is_to_any_adult: Bool,
  pub readonly has_stranger: Bool,
}

// `made_for` has the people whose names the page made the line up from, and is empty if it's typed.
pub fn Addressee.new(line: Str, people: [Person], made_for: [PersonId] = []) -> Addressee {
  spec is_a_business = any person in people { names_their_business(line, person.names) }

  claim result.made_for == made_for
  claim every person in people {
    if has_own_name(line, Listed(person), listing(people)) { result.has_name_of(person.id) }
  }

  claim every person in people {
    if result.is_business_of(person.names) returns is_theirs {
      is_theirs or not person.names.businesses.has(line)
    }
  }

  claim every person in people {
    if result.is_business_of(person.names) returns true { names_their_business(line, person.names) }
  }

  claim if made_for.is_empty() and has_unlisted_name(line, listing(people)) {
    result.has_stranger or is_a_business
  }

  claim if made_for.is_empty()
      and has_unlisted_name(line, listing(people))
      and has_parent_word(line, listing(people)) {
    result.is_to_any_adult or result.named.is_empty() or is_a_business
  }

  claim if has_family_word(line, listing(people)) {
    result.is_to_any_adult or result.named.is_empty() or is_a_business
  }

  claim not result.is_to_any_adult or not result.named.is_empty()

  (core, listed) = (Line(line), listing(people))
  turns = core.fitting_turns(listed)
  var reading = read_with_office_words(line, core, turns, listed)
  orders = core.add_usual_orders(edit reading, listed)

  // A made-up line or a listed business names no stranger, however odd it looks.
  has_stranger = reading.has_stranger and made_for.is_empty() and not core.is_a_business(listed)
  is_to_any_adult = core.is_to_any_adult(turns, orders, reading, has_stranger, listed)
  Addressee { line: core, made_for, named: reading.named, is_to_any_adult, has_stranger }
}

// `made_for` covers someone whose name would be misread, such as one with a comma in it.
pub fn Addressee.could_mean(self, person: Person) -> Bool {
  @made_for.has(person.id)
    or @is_business_of(person.names)
    or @has_name_of(person.id)
    or (@is_to_any_adult and not person.is_child)
}

pub fn Addressee.among(self, people: [Person]) -> List<Person> {
  people.filter(person => @could_mean(person))
}

pub fn Addressee.is_business_of(self, person: Names) -> Bool { @line.is_business_of(person) }

pub fn Addressee.has_name_of(self, id: PersonId) -> Bool { @named.has(id) }

// Says whether the line could mean anyone listed, if it were typed in.
pub fn fits_someone(line: Str, people: [Person]) -> Bool {
  addressee = Addressee(line, people)
  people.any(person => addressee.could_mean(person))
}

// Says whether the line would be shown as this person's alone, if it were typed in.
pub fn means_only(line: Str, person: Person, people: [Person]) -> Bool {
  addressee = Addressee(line, people)
  addressee.among(people) == [person] and not addressee.has_stranger
}
