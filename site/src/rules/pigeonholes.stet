// Sorts one day's envelopes by where they go.
import ./address { Address }
import ./days { Day }
import ./envelope { Envelope, Outcome }
import ./person { Person }

pub data Pigeonhole { outcome: Outcome, letters: List<Envelope> }

// Returns each new address once, however many people move there.
pub fn destinations(people: [Person]) -> List<Address> {
  var by_key = Map<Text, Address>()
  for move in people.flat_map(person => person.itinerary.in_order()) {
    _ = by_key.get_or_insert(move.address.key(), move.address)
  }

  by_key.values()
}

// Every pigeonhole is returned, even an empty one, so that they keep their places from day to day.
pub fn sort(letters: [Envelope], addresses: [Address], day: Day) -> List<Pigeonhole> {
  var outcomes: List<Outcome> = [:stays, :unsettled]
  outcomes += addresses.map(address => Outcome.forwarded(address))
  outcomes.map(outcome => {
    Pigeonhole { outcome, letters: letters.filter(it => are_alike(it.outcome(day), outcome)) }
  })
}

fn are_alike(a: Outcome, b: Outcome) -> Bool {
  if (a, b) is (:forwarded(first), :forwarded(second)) {
    first.key() == second.key()
  } else {
    a == b
  }
}
