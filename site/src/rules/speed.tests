// Last names of several words aren't much more work than last names of one. Work is counted in
// bytes of memory asked for, which is the same on any machine.
import sim
import ./fixtures { household_without_namesakes, leaving }
import ./person { Names }
import ./rule

// They share words with each other, and with the first names.
table Last     | several: Str          | one: Str {
  lopez_fuente | "López de la Fuente"  | "Fuente"
  lopez_cruz   | "López de la Cruz"    | "López"
  cruz_lopez   | "de la Cruz López"    | "Cruz"
  garcia_cruz  | "García de la Cruz"   | "García"
  van_der_berg | "van der Berg"        | "Berg"
  santos_silva | "dos Santos da Silva" | "Silva"
}

table First | text: Str {
  maria     | "María del Carmen"
  ana       | "Ana"
  jose      | "José Luis"
  van       | "Evan"
  eva       | "Eva"
}

data Member { first: First, last: Last, former: Last }

fn work_for(members: [Member], spell: fn(Last) -> Str) -> Int {
  family = household_without_namesakes(members.map(member => {
    former_lasts: List<Text> = [spell(member.former)]
    leaving(Names { first: member.first.text, last: spell(member.last), former_lasts })
  }))

  sim.bytes_allocated(() => _ = (rule.for_leavers(family.people), family.envelopes()))
}

test "longer last names take at most eight times the work" (a: Member, b: Member, c: Member) {
  set_time_limit(120s)
  expect work_for([a, b, c], it => it.several) <= 8 * work_for([a, b, c], it => it.one)
}
