// Short ways for tests to write dates, addresses and people.
import time
import ./address { Address }
import ./choices
import ./days { Day, Period }
import ./envelope { Answer, Envelope, Outcome }
import ./household { Household }
import ./itinerary { Itinerary, Move }
import ./person { Names, Person, PersonId }

pub const harbor = Address { street: "8 Harbor Row", town: "Portland, ME 04101" }
pub const college = Address { street: "Box 212, Elm Hall", town: "Amherst, MA 01002" }

pub fn day(date: Str) -> Day {
  (time.Date.parse(date) else panic("not a date")).day_number()
}

pub fn move(address: Address, first: Str, last: Str = "9999-12-31") -> Move {
  Move { address, period: Period { first: day(first), last: day(last) } }
}

pub fn plans(moves: [Move]) -> Itinerary {
  var itinerary = Itinerary()
  for each in moves {
    itinerary.add(each) catch _ { panic("these moves overlap") }
  }

  itinerary
}

// James stays, Julia leaves for good, and Maya is away for a term.
pub const james = Person {
  id: PersonId(0),
  names: Names { first: "James", last: "Okafor", titles: [:mr] },
}

pub const julia = Person {
  id: PersonId(1),
  names: Names {
    first: "Julia",
    middle: "Anne",
    last: "Okafor",
    titles: [:mrs],
    former_lasts: ["Brandt"],
    businesses: ["Okafor & Sons"],
  },
  itinerary: plans([move(harbor, "2027-03-01")]),
}

pub const maya = Person {
  id: PersonId(2),
  names: Names { first: "Maya", last: "Okafor" },
  is_child: true,
  itinerary: plans([move(college, "2027-02-01", "2027-05-31")]),
}

// These are just a name and a title, for `leaving` and `staying`.
pub const mrs_julia = Names { first: "Julia", last: "Okafor", titles: [:mrs] }
pub const mrs_ruth = Names { first: "Ruth", last: "Okafor", titles: [:mrs] }

pub fn household_of(people: [Person]) -> Household {
  var family = Household()
  family.home = Address { street: "14 Alder Lane", town: "Keene, NH 03431" }
  for person in people { family.add_person(person) }
  family
}

// The form refuses a name that's taken, so whoever repeats one is left out.
pub fn household_without_namesakes(people: [Person]) -> Household {
  var family = household_of([])
  for person in people {
    if family.namesake(person.names) is none { family.add_person(person) }
  }

  family
}

// Makes an envelope that could mean just these people, without reading its line.
pub fn envelope_to(people: [Person], given: Answer? = none) -> Envelope {
  Envelope { line: "Okafor", envelope_key: "okafor", kind: :own, people, answer: given }
}

pub fn letter_to(family: Household, line: Str) -> Envelope {
  family.envelopes().first_where(it => it.line == line) else panic("no such envelope")
}

// By then Julia has gone, and Maya is home again.
pub fn in_july(family: Household, line: Str) -> Outcome {
  letter_to(family, line).outcome(day("2027-07-01"))
}

pub fn answer(edit family: Household, line: Str, given: Answer?) {
  family.choose(choices.question_about(letter_to(family, line)), given)
}

pub fn staying(names: Names) -> Person { Person { ..james, names } }

// They go to one address, for good.
pub fn leaving(names: Names) -> Person { Person { ..julia, names } }

// Their names have many words, and share some of them.
pub const long_named: List<Person> = [
  leaving(Names {
    first: "María del Carmen",
    last: "López de la Fuente",
    titles: [:mrs],
    other_firsts: ["Carmen", "Mamen"],
    former_lasts: ["López de la Cruz"],
  }),
  leaving(Names { first: "Ana Sofía", last: "de la Cruz López", other_firsts: ["Sofi"] }),
  Person {
    ..leaving(Names { first: "María José", last: "de la Cruz López", other_firsts: ["Majo"] }),
    is_child: true,
  },
  staying(Names { first: "Juan Carlos", last: "de la Cruz López" }),
  staying(Names {
    first: "José Luis",
    last: "de la Cruz García",
    titles: [:mr],
    other_firsts: ["Pepe"],
  }),
]
