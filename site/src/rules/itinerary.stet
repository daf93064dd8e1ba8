// Where one person's mail goes, and when.
import json { Json }
import ./address { Address }
import ./days { Day, Period }

pub data Move { address: Address, period: Period }
Move is Json

// `position` is that of an earlier move, and `day` is the first that the two would share.
pub data Overlap { position: Int, day: Day }

pub type Itinerary { pub readonly moves: List<Move> }
  // allow(slow-guard): A person has only a few moves, each of them typed by hand.
  claim every later in 0..@moves.size {
    every earlier in 0..later { not @moves[earlier].period.overlaps(@moves[later].period) }
  }

pub Itinerary is Json

pub fn Itinerary.new() -> Itinerary { Itinerary { moves: [] } }

pub fn Itinerary.add(edit self, move: Move) {
  claim fails == any other in old @moves { other.period.overlaps(move.period) }
  claim if fails { identical(self, old self) } else { @moves == old @moves + [move] }

  for position, other in @moves {
    if other.period.overlaps(move.period) {
      fail Overlap { position, day: max(other.period.first, move.period.first) }
    }
  }

  @moves.push(move)
}

// Returns none on a day when the person gets their mail at the old address.
pub fn Itinerary.address_on(self, day: Day) -> Address? {
  // Every move that covers the day gives the same answer, so there's never a second address.
  claim every move in @moves {
    if move.period.has(day) { result == move.address }
  }

  claim (result is none) == every move in @moves { not move.period.has(day) }

  move = try @moves.first_where(it => it.period.has(day))
  move.address
}

pub fn Itinerary.in_order(self) -> List<Move> {
  claim is_permutation(result, @moves)

  @moves.sorted_by(move => move.period.first)
}
