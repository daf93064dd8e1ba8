import ./fixtures {
  answer, college, harbor, household_of, in_july, james, julia, letter_to, maya, move, plans,
}
import ./household { Household }
import ./itinerary { Itinerary }
import ./person { Names }

const with_julia = Answer.follow(julia.id)
const everyone = "The Okafor Family"

fn okafor(first: Str, itinerary: Itinerary = Itinerary()) -> Person {
  Person { ..james, names: Names { first, last: "Okafor" }, itinerary }
}

fn settled(people: [Person], line: Str, given: Answer) -> Household {
  var family = household_of(people)
  family.add_line(line)
  answer(edit family, line, given)
  family
}

fn answer_on(family: Household, line: Str) -> Answer? { letter_to(family, line).answer }

fn is_asked(family: Household, line: Str) -> Bool { schedule.needs_answer(letter_to(family, line)) }

test "a shared initial waits for a choice, which can be changed or taken back" {
  var family = household_of([james, julia])
  expect in_july(family, "Julia Okafor") == :forwarded(harbor)
  expect in_july(family, "J. Okafor") == :unsettled
  answer(edit family, "J. Okafor", :follow(julia.id))
  expect in_july(family, "J. Okafor") == :forwarded(harbor)
  expect in_july(family, "J. A. Okafor") == :unsettled
  answer(edit family, "J. Okafor", :keep)
  expect in_july(family, "J. Okafor") == :stays
  answer(edit family, "J. Okafor", none)
  expect in_july(family, "J. Okafor") == :unsettled
}

test "a choice to forward lapses when the name could mean a new stayer" {
  var family = household_of([james, julia])
  answer(edit family, "J. Okafor", :follow(julia.id))
  if each(false, true) { family.remove_person(james.id) }
  family.add_person(Person { ..james, names: Names { first: "Joy", last: "Okafor" } })
  expect in_july(family, "J. Okafor") == :unsettled
}

test "a choice between two leavers lapses when one of them decides to stay" {
  var family = household_of([james, julia, maya])
  answer(edit family, "Mrs. Okafor", :follow(julia.id))
  expect in_july(family, "Mrs. Okafor") == :forwarded(harbor)
  family.update_person(Person { ..maya, itinerary: james.itinerary })
  expect in_july(family, "Mrs. Okafor") == :unsettled
}

test "a lapsed choice that was answered again doesn't come back" {
  var family = household_of([james, julia])
  answer(edit family, "J. Okafor", :follow(julia.id))
  family.add_person(Person { ..james, names: Names { first: "Joy", last: "Okafor" } })
  answer(edit family, "J. Okafor", :keep)
  family.remove_person(PersonId(2))
  expect in_july(family, "J. Okafor") == :stays
}

test "a choice outlasts a change of dates" {
  var family = household_of([james, julia])
  answer(edit family, "J. Okafor", :follow(julia.id))
  family.update_person(Person { ..julia, itinerary: maya.itinerary })
  expect letter_to(family, "J. Okafor").answer == :follow(julia.id)
}

test "either kind of choice is kept when the name fits fewer people" {
  (line, given) = (each(everyone, "Okafor, Tom"), each(Answer.keep, with_julia))
  var family = settled([james, julia, maya], line, given)
  if each(false, true) {
    family.remove_person(maya.id)
  } else {
    family.update_person(Person { ..maya, names: Names { ..maya.names, last: "Ng" } })
  }

  expect letter_to(family, line).people == [james, julia] and answer_on(family, line) == given
}

test "a name stays at the old address whoever comes to fit it" {
  var family = settled([james, julia], "J. Okafor", :keep)
  family.add_person(okafor("Joy", itinerary: each(Itinerary(), maya.itinerary)))
  expect answer_on(family, "J. Okafor") == :keep
}

test "forwarding is asked again if its leaver is removed, stays or no longer fits" {
  var family = settled([james, julia, maya], everyone, :follow(maya.id))
  match each(0..3) {
    0 => family.remove_person(maya.id)
    1 => family.update_person(Person { ..maya, itinerary: Itinerary() })
    else => family.update_person(Person { ..maya, names: Names { ..maya.names, last: "Ng" } })
  }

  expect answer_on(family, everyone) is none and is_asked(family, everyone)
}

test "someone who is removed and listed again doesn't inherit the choice" {
  var family = settled([james, julia], "J. Okafor", with_julia)
  family.remove_person(julia.id)
  family.add_person(julia)
  expect is_asked(family, "J. Okafor")
}

// Julia goes for good on March 1.
test "forwarding is kept for a new leaver, unless they're at home on a day when it's forwarded" {
  (moves, is_kept) = each(
    (plans([move(harbor, "2027-03-01")]), true),
    (plans([move(college, "2027-02-01")]), true),
    (plans([move(college, "2027-03-01", "2027-05-31"), move(harbor, "2027-06-01")]), true),
    (plans([move(college, "2027-03-01", "2027-05-31"), move(harbor, "2027-06-02")]), false),
    (plans([move(harbor, "2027-03-02")]), false),
    (plans([move(harbor, "2027-03-01", "9999-12-30")]), false),
  )

  var family = settled([james, julia], "J. Okafor", with_julia)
  family.add_person(okafor("Joy", itinerary: moves))
  expect (answer_on(family, "J. Okafor") == with_julia) == is_kept
  expect is_asked(family, "J. Okafor") == not is_kept
}

test "forwarding is asked again when a listed stayer comes to fit the name" {
  ruth = Person { ..okafor("Ruth"), id: PersonId(2) }
  var family = settled([james, julia, ruth], "J. Okafor", with_julia)
  family.update_person(Person { ..ruth, names: Names { ..ruth.names, other_firsts: ["Jo"] } })
  expect is_asked(family, "J. Okafor")
}

test "and when a typed line comes to name someone who isn't listed" {
  line = "James & Julia & Maya Okafor"
  given = each(Answer.keep, with_julia)
  var family = settled([james, julia, maya], line, given)
  family.remove_person(james.id)
  expect is_asked(family, line) == (given == with_julia)
}

test "forwarding is kept when a stayer whom it was asked about leaves later" {
  var family = settled([james, julia], "J. Okafor", with_julia)
  family.update_person(Person { ..james, itinerary: plans([move(college, "2027-09-01")]) })
  expect answer_on(family, "J. Okafor") == with_julia
}

test "a name with nothing in doubt has no choice, until it's in doubt again" {
  var family = settled([james, julia], "J. Okafor", :keep)
  family.remove_person(james.id)
  expect answer_on(family, "J. Okafor") is none and not is_asked(family, "J. Okafor")
  family.add_person(james)
  expect answer_on(family, "J. Okafor") == :keep
}

test "a backward line keeps its choice when its comma starts or stops being ignored" {
  line = "Okafor, Tom"
  var family = settled([james, julia], line, :keep)
  family.add_person(okafor("Tom"))
  family.add_person(Person {
    ..julia,
    names: Names { first: "Tom", middle: "Roy", last: "Okafor" },
  })

  expect letter_to(family, line).people.size == 2 and answer_on(family, line) == :keep
  answer(edit family, line, none)
  for id in [2, 3] { family.remove_person(PersonId(id)) }
  expect is_asked(family, line)
}

const joy = Person { ..okafor("Joy", itinerary: maya.itinerary), id: PersonId(2) }
const joy_with_julia = Person { ..joy, itinerary: julia.itinerary }

test "a kept choice outlasts dates that leave nothing in doubt, as any other does" {
  given = each(Answer.keep, with_julia)
  var family = settled([james, julia, joy], "J. Okafor", given)
  family.remove_person(james.id)
  family.update_person(joy_with_julia)
  expect answer_on(family, "J. Okafor") == given
  family.add_person(okafor("Ruth"))
  expect answer_on(family, "J. Okafor") == given
}

test "the same edits in the other order leave the name with no choice" {
  var family = settled([james, julia, joy], "J. Okafor", each(Answer.keep, with_julia))
  family.update_person(joy_with_julia)
  family.remove_person(james.id)
  expect answer_on(family, "J. Okafor") is none and not is_asked(family, "J. Okafor")
}

test "so does an edit that brings back the same people with nothing in doubt" {
  var family = settled([james, julia, joy], "Julia & Joy Okafor", :keep)
  family.update_person(Person { ..joy, itinerary: Itinerary() })
  family.update_person(joy_with_julia)
  expect answer_on(family, "Julia & Joy Okafor") is none
}

test "new dates don't let forwarding take the mail of a leaver whom it wasn't asked about" {
  var family = settled([james, julia], "J. Okafor", with_julia)
  family.add_person(joy_with_julia)
  family.update_person(Person { ..james, itinerary: maya.itinerary })
  expect answer_on(family, "J. Okafor") == with_julia
  family.update_person(joy)
  expect is_asked(family, "J. Okafor")
}
