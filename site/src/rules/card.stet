// What's printed on the sorter's instruction card.
import ./days { Day }
import ./envelope { Envelope }
import ./itinerary { Move }
import ./schedule

// Names that are forwarded to the same places on the same dates share one instruction.
pub data Instruction { letters: List<Envelope>, moves: List<Move> }

// `kept` has the names that are never forwarded.
pub data Card { instructions: List<Instruction>, kept: List<Envelope> }

pub fn Card.new(letters: [Envelope]) -> Card {
  var by_moves = Map<List<Move>, List<Envelope>>(), kept = List<Envelope>()
  for letter in letters {
    moves = forwardings(letter)
    if moves.is_empty() {
      kept.push(letter)
    } else {
      by_moves.get_or_insert(moves, []).push(letter)
    }
  }

  Card { instructions: by_moves.map((moves, group) => Instruction { letters: group, moves }), kept }
}

// Returns the dates and addresses that the card gives for a name.
pub fn forwardings(letter: Envelope) -> List<Move> {
  // A sorter who follows these does just what the customer was shown for that day.
  claim every day: Day {
    if letter.outcome(day) returns outcome {
      every move in result {
        if move.period.has(day) { outcome == :forwarded(move.address) }
      }
    }
  }

  claim every day: Day {
    if letter.outcome(day) returns :forwarded(_) {
      any move in result { move.period.has(day) }
    }
  }

  schedule.stages(letter).filter_map(stage => as_move(stage))
}

fn as_move(stage: schedule.Stage) -> Move? {
  :forwarded(address) = stage.outcome else return none
  Move { address, period: stage.period }
}
