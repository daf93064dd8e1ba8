// Decides where one envelope goes on one day.
import ./address { Address }
import ./days { Day }
import ./person { Person, PersonId }
import ./samples { Kind }

// The customer keeps a name at the old address, or has it go wherever one person's mail does.
pub type Answer = keep | follow(PersonId)

// An `unsettled` envelope isn't sent anywhere until the customer has answered.
pub type Outcome = stays | forwarded(Address) | unsettled

// `people` has everyone whom the line could mean. `has_stranger` says that it also names someone
// who isn't on the form, and who is taken to be staying.
pub data Envelope {
  key line: Text,
  envelope_key: Text,
  kind: Kind,
  people: List<Person>,
  has_stranger: Bool = false,
  answer: Answer? = none,
}

pub spec fn is_home(person: Person, day: Day) -> Bool {
  every move in person.itinerary.moves { day < move.period.first or day > move.period.last }
}

pub spec fn is_at(person: Person, address: Address, day: Day) -> Bool {
  any move in person.itinerary.moves {
    move.period.first <= day <= move.period.last and move.address.key() == address.key()
  }
}

pub fn Envelope.outcome(self, day: Day) -> Outcome {
  spec are_all_home = every person in @people { is_home(person, day) }

  claim if result is :forwarded(address) {
    any person in @people { person.itinerary.address_on(day) == address }
  }

  // Without an answer, it goes where all of its people are, and is unsettled if they're apart.
  claim if @answer is none {
    match result {
      :stays => are_all_home
      :forwarded(address) => @are_all_at(address, day)
      :unsettled => not are_all_home and every address: Address { not @are_all_at(address, day) }
    }
  }

  claim if @answer == :keep { result == :stays }
  claim if @answer is some(:follow(id)) {
    match result {
      :stays => any person in @people { person.id == id and is_home(person, day) }
      :forwarded(address) => any person in @people {
        person.id == id and is_at(person, address, day)
      }
      :unsettled => every person in @people { person.id != id }
    }
  }

  match @answer {
    none => @shared_outcome(day)
    some(:keep) => :stays
    some(:follow(_)) => {
      chosen = @followed() else return :unsettled
      if chosen.itinerary.address_on(day) is some(address) { :forwarded(address) } else { :stays }
    }
  }
}

pub spec fn Envelope.are_all_at(self, address: Address, day: Day) -> Bool {
  not @has_stranger and @people.size > 0 and every person in @people { is_at(person, address, day) }
}

fn Envelope.shared_outcome(self, day: Day) -> Outcome {
  if @people.all(person => person.itinerary.address_on(day) is none) { return :stays }
  if @has_stranger { return :unsettled }

  address = @people[0].itinerary.address_on(day) else return :unsettled
  are_together = @people.all(person => person.itinerary.address_on(day)?.key() == address.key())
  if are_together { :forwarded(address) } else { :unsettled }
}

// Returns the person whom the customer chose to send it with.
pub fn Envelope.followed(self) -> Person? {
  @people.first_where(person => @answer == :follow(person.id))
}

// Returns whether it could be this person's, and was chosen to go with someone else.
pub fn Envelope.is_given_up_by(self, id: PersonId) -> Bool {
  claim if result { @answer is some(:follow(other)) and other != id }
  claim if result {
    any person in @people { person.id == id }
  }

  @followed() is some(chosen) and chosen.id != id and @people.any(person => person.id == id)
}
