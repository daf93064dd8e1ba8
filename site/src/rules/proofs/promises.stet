part of promises

proof fn is_sorted_once(letters: [Envelope], addresses: [Address], letter: Envelope, day: Day) {
  require letters.has(letter) and addresses.all_distinct(address => address.key())
  require if letter.outcome(day) is :forwarded(to) {
    any address in addresses { address.key() == to.key() }
  }

  spec holes = pigeonholes.sort(letters, addresses, day)
  spec outcome = letter.outcome(day)
  claim any hole in holes {
    is_same_place(outcome, hole.outcome) and hole.letters.has(letter)
  }

  claim every i, one in holes {
    every j, other in holes {
      if one.letters.has(letter) and other.letters.has(letter) { i == j }
    }
  }

  prove every hole in holes {
    hole.letters.has(letter) == is_same_place(outcome, hole.outcome)
  }

  prove every at in 2..holes.size { holes[at].outcome == :forwarded(addresses[at - 2]) }
  prove any hole in holes { is_same_place(outcome, hole.outcome) }
  prove every i, one in addresses {
    every j, other in addresses { i == j or one.key() != other.key() }
  }

  prove every i, one in holes {
    if one.letters.has(letter) {
      match outcome {
        :stays => i == 0
        :unsettled => i == 1
        :forwarded(to) => i >= 2 and addresses[i - 2].key() == to.key()
      }
    }
  }
}
