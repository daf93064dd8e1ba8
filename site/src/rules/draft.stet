// A person's form while it's being filled in, and the checks that turn it into a Person.
import time { Date }
import ./address { Address }
import ./addressee
import ./days { Day, Period }
import ./household { Household }
import ./itinerary { Itinerary, Move }
import ./person { Names, Person, PersonId, Title }
import ./spelling

pub data MoveDraft { address: Address = Address {}, first: Date? = none, last: Date? = none }

// `moves` is kept while "Staying" is ticked, so that a slip of the hand doesn't erase them.
pub data Draft {
  id: PersonId? = none,
  names: Names = Names { first: "", last: "" },
  is_child: Bool = false,
  is_leaving: Bool,
  moves: List<MoveDraft> = [MoveDraft {}],
}

// Moves are named by their positions in the draft.
pub type Mistake =
  | no_name
  | title_in_first_name
  | not_a_name(Text)
  | too_long(Text)
  | already_listed(Text)
  | no_address(Int)
  | old_address(Int)
  | no_start(Int)
  | short_year(Int)
  | ends_too_soon(Int)
  | overlap(earlier: Int, later: Int, day: Day)

pub fn Draft.from(person: Person) -> Draft {
  moves = person.itinerary.moves.map(move => MoveDraft.from(move))
  Draft {
    id: person.id,
    names: person.names,
    is_child: person.is_child,
    is_leaving: person.is_leaving(),
    moves: if moves.is_empty() { [MoveDraft {}] } else { moves },
  }
}

pub fn MoveDraft.from(move: Move) -> MoveDraft {
  MoveDraft {
    address: move.address,
    first: Date.from_day_number(move.period.first),
    last: if move.period.last == days.forever {
      none
    } else {
      Date.from_day_number(move.period.last)
    },
  }
}

// A newcomer's id is a placeholder, which `Household.add_person` replaces.
pub fn Draft.to_person(self, family: Household) -> Person {
  // A stayer gets no moves, and a leaver gets just the dates and addresses that were typed.
  claim if succeeds and not @is_leaving { not result.is_leaving() }
  claim if succeeds and @is_leaving { are_as_typed(result.itinerary.moves, @moves) }

  // It's refused if a name is too long, or if anyone else has its full name.
  claim if succeeds { result.names.too_long() is none }
  claim if succeeds { family.namesake(result.names, except: @id) is none }

  names = checked_names(@names)
  if names.too_long() is some(name) { fail Mistake.too_long(name) }
  if family.namesake(names, except: @id) is some(listed) {
    fail Mistake.already_listed(listed.names.full())
  }

  itinerary = if @is_leaving { checked_itinerary(@moves, family.home) } else { Itinerary() }
  Person { id: @id else PersonId(0), names, is_child: @is_child, itinerary }
}

pub spec fn are_as_typed(moves: [Move], typed: [MoveDraft]) -> Bool {
  moves.size == typed.size and every at, move in moves { is_as_typed(move, typed[at]) }
}

spec fn is_as_typed(move: Move, typed: MoveDraft) -> Bool {
  typed.first?.day_number() == move.period.first
    and (typed.last?.day_number() else days.forever) == move.period.last
    and (if spelling.tidy(typed.address.street) returns street { move.address.street == street })
    and if spelling.tidy(typed.address.town) returns town { move.address.town == town }
}

pub fn Draft.mistake(self, family: Household) -> Mistake? {
  _ = @to_person(family) catch mistake { return mistake }
  none
}

fn checked_names(typed: Names) -> Names {
  if not spelling.has_words(typed.first) or not spelling.has_words(typed.last) {
    fail Mistake.no_name
  }

  // A title by itself may be someone's name, as Rev is.
  if spelling.words(typed.first) is [start, _, ..] and Title.from_name(start) is not none {
    fail Mistake.title_in_first_name
  }

  for name in typed.other_firsts + typed.former_lasts {
    if not spelling.has_words(name) { fail Mistake.not_a_name(name) }
  }

  for name in typed.businesses {
    if addressee.business_key(name).is_empty() { fail Mistake.not_a_name(name) }
  }

  Names {
    ..typed,
    first: spelling.tidy(typed.first),
    middle: if means_no_name(typed.middle) { "" } else { spelling.tidy(typed.middle) },
    last: spelling.tidy(typed.last),
    other_firsts: Set.of(typed.other_firsts.map(name => without_last(name, typed.last))).keys(),
    former_lasts: Set.of(typed.former_lasts.map(name => without_first(name, typed.first))).keys(),
    businesses: Set.of(typed.businesses.map(name => spelling.tidy(name))).keys(),
  }
}

// Without its slash, "N/A" may be someone's initials.
fn means_no_name(middle: Str) -> Bool {
  key = spelling.key(middle)
  key is "none" | "nmn" or (key == "n a" and middle.contains("/"))
}

// People often give a whole name where only one half of it is asked for.
fn without_first(name: Str, first: Str) -> Text {
  whole = spelling.tidy(name)
  (start, some(rest)) = whole.cut(' ') else return whole
  if spelling.key(start) == spelling.key(first) and spelling.has_words(rest) { rest } else { whole }
}

fn without_last(name: Str, last: Str) -> Text {
  whole = spelling.tidy(name)
  (rest, some(end)) = whole.cut_last(' ') else return whole
  if spelling.key(end) == spelling.key(last) and spelling.has_words(rest) { rest } else { whole }
}

fn checked_itinerary(moves: [MoveDraft], home: Address) -> Itinerary {
  claim if succeeds { are_as_typed(result.moves, moves) }

  var itinerary = Itinerary()
  for position, typed in moves {
    move = checked_move(typed, position, home)
    itinerary.add(move) catch clash { fail Mistake.overlap(clash.position, position, clash.day) }
  }

  itinerary
}

fn checked_move(typed: MoveDraft, position: Int, home: Address) -> Move {
  claim if succeeds { is_as_typed(result, typed) }

  address = Address {
    street: spelling.tidy(typed.address.street),
    town: spelling.tidy(typed.address.town),
  }

  if not address.is_complete() { fail Mistake.no_address(position) }
  if address.key() == home.key() { fail Mistake.old_address(position) }

  // A date field reads "27" as the year 27, which would start the forwarding at once.
  start = typed.first else fail Mistake.no_start(position)
  if start.year < 1000 { fail Mistake.short_year(position) }

  (first, last) = (start.day_number(), typed.last?.day_number() else days.forever)
  if last < first { fail Mistake.ends_too_soon(position) }
  Move { address, period: Period { first, last } }
}
