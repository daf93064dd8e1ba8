// The brief's rules, stated for any household on any day, and worded as the harm to be avoided.
import ./days { Day }
import ./envelope { Envelope, is_at, is_home }
import ./household { Household, question_about }
import ./person { Person }
import ./samples { Sample }
import ./signatures { signature_of }
import ./spelling

// If a letter that could be for someone at home is sent away, the customer chose to forward that
// very name, and had been told that it could mean that person.
pub proof fn nobody_at_home_loses_mail_unasked(
  family: Household,
  sample: Sample,
  who: Person,
  day: Day,
) {
  require family.people.has(who) and family.could_mean(sample, who) and is_home(who, day)

  spec letter = family.envelope_for(sample)
  claim if letter.outcome(day) is :forwarded(_) {
    any choice in family.choices {
      told = if who.is_leaving() { choice.question.leaving } else { choice.question.staying }
      choice.question.line_key == spelling.key(letter.line)
        and choice.answer is :follow(_)
        and told.has(who.id)
    }
  }

  if letter.outcome(day) is :forwarded(address) { prove letter.people.has(who) }
}

// If a letter that could be someone's ever goes where they aren't, they sign for that line. That
// covers a stayer, and also a leaver who is at home or at another address.
pub proof fn nobody_loses_mail_without_signing(
  family: Household,
  letter: Envelope,
  who: Person,
  day: Day,
) {
  require family.envelopes().has(letter) and letter.people.has(who)

  claim if letter.outcome(day) is :forwarded(address) and not is_at(who, address, day) {
    signature_of(who, family.envelopes()) is some(signature) and signature.given_up.has(letter.line)
  }

  prove every person in letter.people { family.people.has(person) }
  prove every person in letter.people { person.id != who.id or person == who }
}

// Whatever was chosen, a letter only goes to where someone it could mean is living that day.
pub proof fn no_mail_goes_to_the_wrong_house(family: Household, sample: Sample, day: Day) {
  claim if family.envelope_for(sample).outcome(day) is :forwarded(address) {
    any who in family.people {
      family.could_mean(sample, who) and who.itinerary.address_on(day) == address
    }
  }
}

pub proof fn nobody_has_two_addresses(who: Person, day: Day) {
  spec moves = who.itinerary.moves
  claim every i in 0..moves.size {
    every j in 0..moves.size {
      (a, b) = (moves[i].period, moves[j].period)
      if a.first <= day <= a.last and b.first <= day <= b.last { i == j }
    }
  }
}
