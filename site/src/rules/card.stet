// What's printed on the sorter's instruction card.
import ./addressee { envelope_key }
import ./days { Day }
import ./envelope { Envelope, is_home }
import ./itinerary { Move }
import ./person { Person }
import ./rule { Rule }
import ./schedule

// Rules and lines that are forwarded to the same places on the same dates share one instruction.
pub data Instruction { rules: List<Rule>, letters: List<Envelope>, moves: List<Move> }

// `kept` has the lines that are never forwarded, if they're doubtful or a rule would catch them.
pub data Card { instructions: List<Instruction>, kept: List<Envelope> }

pub spec fn Card.times_listed(self, letter: Envelope) -> Int {
  @kept.count_of(letter) + @instructions.sum(instruction => instruction.letters.count_of(letter))
}

// A sorter who follows these moves does just what the customer was shown for each day.
pub spec fn are_right_for(moves: [Move], letter: Envelope) -> Bool {
  every day: Day {
    if letter.outcome(day) returns outcome {
      (every move in moves {
        not move.period.has(day) or outcome == :forwarded(move.address)
      }) and (outcome is not :forwarded(_) or any move in moves { move.period.has(day) })
    }
  }
}

// A sorter follows the line if it's listed, and otherwise any rule that covers it. Failing both,
// it's delivered as addressed.
pub spec fn Card.is_right_for(self, letter: Envelope) -> Bool {
  spec is_covered = any instruction in @instructions {
    any rule in instruction.rules { rule.covers(letter.line) }
  }

  (not @kept.has(letter) or are_right_for([], letter))
    and (every instruction in @instructions {
      not instruction.letters.has(letter) or are_right_for(instruction.moves, letter)
    })
    and (@times_listed(letter) > 0
      or (is_covered or are_right_for([], letter)) and every instruction in @instructions {
        every rule in instruction.rules {
          not rule.covers(letter.line) or are_right_for(instruction.moves, letter)
        }
      })
}

pub fn Card.new(letters: [Envelope], rules: [Rule]) -> Card {
  claim every letter in letters { result.is_right_for(letter) }
  claim every letter: Envelope {
    result.times_listed(letter) == letters.filter(it => needs_listing(it, rules)).count_of(letter)
  }

  claim every letter in result.kept { are_right_for([], letter) }
  claim every instruction in result.instructions {
    every letter in instruction.letters { are_right_for(instruction.moves, letter) }
  }

  claim every instruction in result.instructions {
    every rule in instruction.rules {
      rules.has(rule) and instruction.moves == route_of(rule.leaver)
    }
  }

  claim every instruction in result.instructions { not instruction.moves.is_empty() }

  var by_moves = Map<List<Move>, List<Envelope>>(), kept = List<Envelope>()
  for rule in rules {
    invariant every shared, group in by_moves { not shared.is_empty() and group.is_empty() }

    moves = route_of(rule.leaver)
    if not moves.is_empty() { by_moves[moves] = [] }
  }

  listed = letters.filter(letter => needs_listing(letter, rules))
  for at, letter in listed {
    invariant every other: Envelope {
      kept.count_of(other) + by_moves.values().sum(group => group.count_of(other))
        == listed[..at].count_of(other)
    }

    invariant every shared, group in by_moves {
      not shared.is_empty() and every other in group { are_right_for(shared, other) }
    }

    invariant every rule in rules { has_route(by_moves, rule) }

    moves = forwardings(letter)
    if moves.is_empty() {
      kept.push(letter)
    } else {
      by_moves.get_or_insert(moves, []).push(letter)
    }
  }

  instructions = by_moves.map((moves, group) => {
    shared = rules.filter(rule => route_of(rule.leaver) == moves)
    Instruction { rules: shared, letters: group, moves }
  })

  prove every instruction in instructions {
    every rule in instruction.rules {
      rules.has(rule) and instruction.moves == route_of(rule.leaver)
    }
  }

  prove every rule in rules {
    route_of(rule.leaver).is_empty()
      or any instruction in instructions { instruction.rules.has(rule) }
  }

  card = Card { instructions, kept }
  prove every letter: Envelope { card.times_listed(letter) == listed.count_of(letter) }
  prove every letter in letters {
    card.times_listed(letter) > 0 or not needs_listing(letter, rules)
  }

  prove every letter in letters { card.is_right_for(letter) } by {
    prove card.times_listed(letter) > 0 or are_right_for([], letter) or any rule in rules {
      rule.covers(letter.line) and not route_of(rule.leaver).is_empty()
    }
  }

  card
}

// A line is left off if a rule rightly covers it, or if it plainly stays.
fn needs_listing(letter: Envelope, rules: [Rule]) -> Bool {
  claim result or are_right_for([], letter) or any rule in rules { rule.covers(letter.line) }
  claim result or every rule in rules {
    not rule.covers(letter.line) or are_right_for(route_of(rule.leaver), letter)
  }

  moves = forwardings(letter)
  covering = rules.filter(rule => rule.covers(letter.line))
  if covering.is_empty() { return schedule.is_doubtful(letter) or not moves.is_empty() }
  covering.any(rule => not is_only_for(letter, rule.leaver) or route_of(rule.leaver) != moves)
}

spec fn has_route(by_moves: Map<List<Move>, List<Envelope>>, rule: Rule) -> Bool {
  route_of(rule.leaver) returns _
    and (route_of(rule.leaver).is_empty() or by_moves.has(route_of(rule.leaver)))
}

// Returns the leaver whose rule the sorter forwards it by.
pub fn covered_for(letter: Envelope, rules: [Rule]) -> Person? {
  rules.first_where(rule => is_only_for(letter, rule.leaver) and rule.covers(letter.line))?.leaver
}

fn is_only_for(letter: Envelope, leaver: Person) -> Bool {
  letter.people == [leaver] and not letter.has_stranger and letter.answer is none
}

// Returns the dates and addresses that stand with a leaver's rule.
fn route_of(leaver: Person) -> List<Move> {
  claim every day: Day {
    if only_for(leaver).outcome(day) returns _ {
      (every move in result {
        not move.period.has(day) or leaver.itinerary.address_on(day) == move.address
      }) and (is_home(leaver, day) or any move in result { move.period.has(day) })
    }
  }

  forwardings(only_for(leaver))
}

fn only_for(leaver: Person) -> Envelope {
  Envelope { line: "", envelope_key: "", kind: :own, people: [leaver] }
}

// Returns the dates and addresses that the card gives for a name.
pub fn forwardings(letter: Envelope) -> List<Move> {
  claim are_right_for(result, letter)

  schedule.stages(letter).filter_map(stage => as_move(stage))
}

fn as_move(stage: schedule.Stage) -> Move? {
  :forwarded(address) = stage.outcome else return none
  Move { address, period: stage.period }
}

// A stayer's full name or business. If it could mean someone else too, the customer may have chosen
// where that very line goes.
pub data StayingName { text: Text, is_business: Bool, is_chosen: Bool, is_forwarded: Bool }

// Returns what's under "Deliver as addressed": the stayers, and then the other lines that are kept.
pub fn Card.as_addressed(self, people: [Person]) -> (List<StayingName>, List<Envelope>) {
  forwarded = @instructions.flat_map(instruction => instruction.letters)
  var names = List<StayingName>(), others = @kept
  for stayer in people.filter(person => not person.is_leaving()) {
    for at, text in [stayer.names.full()] + stayer.names.businesses {
      key = envelope_key(text)
      names.push(StayingName {
        text,
        is_business: at > 0,
        is_chosen: @kept.any(letter => letter.envelope_key == key and letter.answer is not none),
        is_forwarded: forwarded.any(letter => letter.envelope_key == key),
      })

      others.retain(letter => letter.envelope_key != key)
    }
  }

  (names, others)
}
