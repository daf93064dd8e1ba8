// A made-up family, for trying the form before filling it in.
import ./address { Address }
import ./days { Day, Period }
import ./household { Household }
import ./itinerary { Itinerary, Move }
import ./person { Names, Person, PersonId }

const harbor = Address { street: "8 Harbor Row", town: "Portland, ME 04101" }
const college = Address { street: "Box 212, Elm Hall", town: "Amherst, MA 01002" }

const james = Names { first: "James", last: "Okafor", titles: [:mr], businesses: ["Alder Bakery"] }

const julia = Names {
  first: "Julia",
  last: "Okafor",
  titles: [:mrs, :dr],
  former_lasts: ["Brandt"],
  businesses: ["Northlight Translations"],
}

const maya = Names { first: "Maya", middle: "Rose", last: "Okafor", titles: [:ms] }
const milo = Names { first: "Milo", middle: "Tobias", last: "Okafor", titles: [:mr] }

// Julia leaves for good. Maya goes to college, spends the break with Julia, and then comes home.
pub fn okafors(today: Day) -> Household {
  for_good = Move { address: harbor, period: Period { first: today + 45 } }
  term = Move { address: college, period: Period { first: today + 14, last: today + 120 } }
  vacation = Move { address: harbor, period: Period { first: today + 121, last: today + 180 } }

  var family = Household()
  family.home = Address { street: "14 Alder Lane", town: "Keene, NH 03431" }
  family.add_person(member(james, []))
  family.add_person(member(julia, [for_good]))
  family.add_person(member(maya, [term, vacation]))
  family.add_person(Person { ..member(milo, []), is_child: true })
  family
}

fn member(names: Names, moves: [Move]) -> Person {
  var itinerary = Itinerary()
  for move in moves {
    itinerary.add(move) catch _ { panic("the example's moves don't overlap") }
  }

  Person { id: PersonId(0), names, itinerary }
}
