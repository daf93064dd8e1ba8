// An envelope's outcomes over all time, as a few runs of days. The sorter's card is printed from
// these, so they have to agree with what the customer was shown for each day.
import ./days { Day, Period }
import ./envelope { Envelope, Outcome }
import ./person { Person }

pub data Stage { period: Period, outcome: Outcome }

pub fn stages(letter: Envelope) -> List<Stage> {
  // Every day is in exactly one stage, and that stage has the day's outcome.
  claim every day: Day {
    any stage in result { stage.period.has(day) }
  }

  claim are_in_order(result)
  claim every stage in result { is_right(stage, letter) }

  var found = List<Stage>(), first = days.earliest
  loop {
    invariant every day: Day {
      if day < first {
        any stage in found { stage.period.has(day) }
      }
    }

    invariant every stage in found { stage.period.last < first and is_right(stage, letter) }
    invariant are_in_order(found)

    stage = stage_from(letter, first)
    if found.last()?.outcome == stage.outcome {
      found[found.size - 1].period.last = stage.period.last
    } else {
      found.push(stage)
    }

    if stage.period.last == days.forever { return found }
    first = stage.period.last + 1
  }
}

pub fn needs_answer(letter: Envelope) -> Bool {
  claim if result {
    any day: Day {
      if letter.outcome(day) returns outcome { outcome == :unsettled }
    }
  } else {
    every day: Day {
      if letter.outcome(day) returns outcome { outcome != :unsettled }
    }
  }

  stages(letter).any(stage => stage.outcome == :unsettled)
}

// A name is doubtful whether or not the customer has settled it yet.
pub fn is_doubtful(letter: Envelope) -> Bool { letter.answer is not none or needs_answer(letter) }

spec fn are_in_order(list: [Stage]) -> Bool {
  every later in 0..list.size {
    every earlier in 0..later { list[earlier].period.last < list[later].period.first }
  }
}

spec fn is_right(stage: Stage, letter: Envelope) -> Bool {
  every day: Day {
    if stage.period.has(day) and letter.outcome(day) returns outcome { outcome == stage.outcome }
  }
}

// Returns the stage that lasts until one of the envelope's people next moves.
fn stage_from(letter: Envelope, first: Day) -> Stage {
  claim result.period.first == first and is_right(result, letter)

  last = last_steady_day(letter.people, first)
  Stage { period: Period { first, last }, outcome: letter.outcome(first) }
}

fn last_steady_day(people: [Person], from: Day) -> Day {
  claim result >= from
  claim every person in people {
    every move in person.itinerary.moves { result <= steady_until(move.period, from) }
  }

  moves = people.flat_map(person => person.itinerary.moves)
  moves.map(move => steady_until(move.period, from)).min() else days.forever
}

// Returns the last day before the period next starts or ends.
fn steady_until(period: Period, from: Day) -> Day {
  if from < period.first { return period.first - 1 }
  if from <= period.last { period.last } else { days.forever }
}
