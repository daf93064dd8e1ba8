// What's printed on the sorter's instruction card.
import ./days { Day }
import ./envelope { Envelope }
import ./itinerary { Move }
import ./schedule

// Names that are forwarded to the same places on the same dates share one instruction.
pub data Instruction { letters: List<Envelope>, moves: List<Move> }

// `kept` has the names that are never forwarded.
pub data Card { instructions: List<Instruction>, kept: List<Envelope> }

pub spec fn Card.times_listed(self, letter: Envelope) -> Int {
  @kept.count_of(letter) + @instructions.sum(instruction => instruction.letters.count_of(letter))
}

// A sorter who follows these moves does just what the customer was shown for each day.
pub spec fn are_right_for(moves: [Move], letter: Envelope) -> Bool {
  every day: Day {
    if letter.outcome(day) returns outcome {
      (every move in moves {
        not move.period.has(day) or outcome == :forwarded(move.address)
      }) and (outcome is not :forwarded(_) or any move in moves { move.period.has(day) })
    }
  }
}

pub fn Card.new(letters: [Envelope]) -> Card {
  claim every letter: Envelope { result.times_listed(letter) == letters.count_of(letter) }
  claim every letter in result.kept { are_right_for([], letter) }
  claim every instruction in result.instructions {
    every letter in instruction.letters { are_right_for(instruction.moves, letter) }
  }

  claim every instruction in result.instructions { not instruction.moves.is_empty() }

  var by_moves = Map<List<Move>, List<Envelope>>(), kept = List<Envelope>()
  for at, letter in letters {
    invariant every other: Envelope {
      kept.count_of(other) + by_moves.values().sum(group => group.count_of(other))
        == letters[..at].count_of(other)
    }

    invariant every shared, group in by_moves {
      not shared.is_empty() and every other in group { are_right_for(shared, other) }
    }

    moves = forwardings(letter)
    if moves.is_empty() {
      kept.push(letter)
    } else {
      by_moves.get_or_insert(moves, []).push(letter)
    }
  }

  Card { instructions: by_moves.map((moves, group) => Instruction { letters: group, moves }), kept }
}

// Returns the dates and addresses that the card gives for a name.
pub fn forwardings(letter: Envelope) -> List<Move> {
  claim are_right_for(result, letter)

  schedule.stages(letter).filter_map(stage => as_move(stage))
}

fn as_move(stage: schedule.Stage) -> Move? {
  :forwarded(address) = stage.outcome else return none
  Move { address, period: stage.period }
}
