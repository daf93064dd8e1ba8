// Sorts one day's envelopes by where they go.
import ./address { Address }
import ./days { Day }
import ./envelope { Envelope, Outcome }
import ./person { Person }

pub data Pigeonhole { outcome: Outcome, letters: List<Envelope> }

// Returns each new address once, however many people move there.
pub fn destinations(people: [Person]) -> List<Address> {
  claim result.all_distinct(address => address.key())
  claim every person in people {
    every move in person.itinerary.moves {
      any address in result {
        address.key() returns _
          and move.address.key() returns _
          and address.key() == move.address.key()
      }
    }
  }

  moves = people.flat_map(person => person.itinerary.in_order())
  prove every person in people {
    every move in person.itinerary.moves { moves.has(move) }
  }

  var by_key = Map<Text, Address>()
  for at, move in moves {
    invariant every key, address in by_key { address.key() returns _ and address.key() == key }
    invariant every earlier in moves[..at] {
      earlier.address.key() returns _ and by_key.has(earlier.address.key())
    }

    _ = by_key.get_or_insert(move.address.key(), move.address)
  }

  by_key.values()
}

// Every pigeonhole is returned, even an empty one, so that they keep their places from day to day.
pub fn sort(letters: [Envelope], addresses: [Address], day: Day) -> List<Pigeonhole> {
  claim result.size == addresses.size + 2
  claim result[0].outcome == :stays and result[1].outcome == :unsettled
  claim every at, address in addresses { result[at + 2].outcome == :forwarded(address) }
  claim every hole in result {
    every letter in hole.letters { letters.has(letter) }
  }

  claim every hole in result {
    every letter in letters {
      belongs = is_same_place(letter.outcome(day), hole.outcome)
      hole.letters.count_of(letter) == if belongs { letters.count_of(letter) } else { 0 }
    }
  }

  var outcomes: List<Outcome> = [:stays, :unsettled]
  outcomes += addresses.map(address => Outcome.forwarded(address))
  outcomes.map(outcome => {
    Pigeonhole { outcome, letters: letters.filter(it => are_alike(it.outcome(day), outcome)) }
  })
}

pub spec fn is_same_place(outcome: Outcome, label: Outcome) -> Bool {
  match outcome {
    :stays => label is :stays
    :unsettled => label is :unsettled
    :forwarded(address) => label is :forwarded(shown) and shown.key() == address.key()
  }
}

fn are_alike(a: Outcome, b: Outcome) -> Bool {
  if (a, b) is (:forwarded(first), :forwarded(second)) {
    first.key() == second.key()
  } else {
    a == b
  }
}
