// Long names don't hang the form, and last names of several words aren't much more work than last
// names of one.
import json
import sim
import ./fixtures {
  harbor, household_of, household_without_namesakes, in_july, james, julia, leaving,
}
import ./household { Household }
import ./person { Names, Person }
import ./rule

// They share words with each other, and with the first names.
table Last     | several: Str          | one: Str {
  lopez_fuente | "López de la Fuente"  | "Fuente"
  lopez_cruz   | "López de la Cruz"    | "López"
  cruz_lopez   | "de la Cruz López"    | "Cruz"
  garcia_cruz  | "García de la Cruz"   | "García"
  van_der_berg | "van der Berg"        | "Berg"
  santos_silva | "dos Santos da Silva" | "Silva"
}

table First | text: Str {
  maria     | "María del Carmen"
  ana       | "Ana"
  jose      | "José Luis"
  van       | "Evan"
  eva       | "Eva"
}

data Member { first: First, last: Last, former: Last }

// Work is counted in bytes of memory asked for, which is the same on any machine.
fn work_for(members: [Member], spell: fn(Last) -> Str) -> Int {
  family = household_without_namesakes(members.map(member => {
    former_lasts: List<Text> = [spell(member.former)]
    leaving(Names { first: member.first.text, last: spell(member.last), former_lasts })
  }))

  sim.bytes_allocated(() => _ = (rule.for_leavers(family.people), family.envelopes()))
}

test "longer last names take at most eight times the work" (a: Member, b: Member, c: Member) {
  set_time_limit(120s)
  expect work_for([a, b, c], it => it.several) <= 8 * work_for([a, b, c], it => it.one)
}

// Two words that repeat are the slowest to read, and this has as many as the form allows.
const longest = "{"x y ".repeat(24)}x yz"

test "the longest last name doesn't hang the form" {
  pasted = Person { ..julia, names: Names { ..julia.names, last: longest } }
  expect in_july(household_of([james, pasted]), "Julia {longest}") == :forwarded(harbor)
}

test "nor does one in any other name field" {
  names = each(
    Names { ..julia.names, first: longest },
    Names { ..julia.names, middle: longest },
    Names { ..julia.names, other_firsts: [longest] },
    Names { ..julia.names, former_lasts: [longest] },
    Names { ..julia.names, businesses: [longest] },
  )

  expect in_july(household_of([james, Person { ..julia, names }]), names.full())
    == :forwarded(harbor)
}

test "nor does a long saved line that repeats the words of two such last names" {
  set_time_limit(60s)
  names = Names { ..julia.names, last: longest, former_lasts: [longest.replace("z", "w")] }
  var family = household_of([james, Person { ..julia, names }])
  line = each("To {"x y ".repeat(4)}q & q {"x y ".repeat(4)}z", "{"x y ".repeat(500)}z")
  family.add_line("Tom")
  saved = json.encode(family).replace("Tom", line)
  expect in_july(json.decode<Household>(saved), line) == :stays
}
