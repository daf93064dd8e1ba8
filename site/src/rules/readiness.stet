// What stands between a request and its signatures.
import ./days { Day }
import ./household { Household }
import ./schedule

pub type Obstacle = no_old_address | nobody_leaving | forwards_to_old_address | unsettled(Int)

pub fn obstacles(family: Household) -> List<Obstacle> {
  // A request that's ready leaves no envelope in doubt on any day.
  claim if result.is_empty() {
    every letter in family.envelopes() {
      every day: Day {
        if letter.outcome(day) returns outcome { outcome != :unsettled }
      }
    }
  }

  // Each obstacle is reported only when it's there, so a sound request is ready.
  claim result.has(:no_old_address) == not family.home.is_complete()
  claim result.has(:nobody_leaving) == every person in family.people { not person.is_leaving() }
  claim result.has(:forwards_to_old_address) == any person in family.people {
    any move in person.itinerary.moves { move.address.key() == family.home.key() }
  }

  claim every obstacle in result {
    if obstacle is :unsettled(_) {
      any letter in family.envelopes() { schedule.needs_answer(letter) }
    }
  }

  moves = family.people.flat_map(person => person.itinerary.moves)

  // Without these, the proof about the old address needs a long search.
  prove every move in moves {
    any person in family.people { person.itinerary.moves.has(move) }
  }

  prove every person in family.people {
    every move in person.itinerary.moves { moves.has(move) }
  }

  unsettled = family.envelopes().count(letter => schedule.needs_answer(letter))

  var found = List<Obstacle>()
  if not family.home.is_complete() { found.push(:no_old_address) }
  if moves.is_empty() { found.push(:nobody_leaving) }
  if moves.any(it => it.address.key() == family.home.key()) { found.push(:forwards_to_old_address) }
  if unsettled > 0 { found.push(:unsettled(unsettled)) }
  found
}
