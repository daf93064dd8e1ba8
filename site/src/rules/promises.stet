// The brief's rules, stated for any household on any day, and worded as the harm to be avoided.
// A proof knows nothing of a call that crashes, which is all that `returns _` leaves out.
import ./address { Address }
import ./addressee { Listed, envelope_key, has_own_name, has_parent_word, listing }
import ./card { Card }
import ./choices { Choice, Question, question_about }
import ./days { Day }
import ./envelope { Answer, Envelope, is_at, is_home }
import ./household { Household }
import ./person { Person, PersonId }
import ./pigeonholes { is_same_place }
import ./readiness
import ./rule
import ./samples { Sample, is_usual_for, read_the_same }
import ./signatures { signature_of }
import ./schedule

part proofs/promises

// A request can't be ready for want of an envelope. Each usual way to write someone's name has one,
// which could be theirs, and is settled.
pub proof fn a_ready_request_settles_every_name(
  family: Household,
  who: Person,
  line: Str,
  day: Day,
) {
  require family.people.has(who) and is_usual_for(line, who.names)
  require readiness.obstacles(family).is_empty()

  claim any letter in family.envelopes() {
    read_the_same(letter.line, line)
      and letter.people.has(who)
      and if letter.outcome(day) returns outcome { outcome != :unsettled }
  }
}

// An envelope's people are those it `could_mean`, so this is the least that the next rule covers.
pub proof fn an_own_name_means_its_owner(family: Household, sample: Sample, who: Person) {
  require family.people.has(who) and family.envelope_for(sample) returns _
  require has_own_name(sample.line, Listed(who), listing(family.people))
    or who.names.businesses.has(sample.line)

  claim family.envelope_for(sample).people.has(who)
}

// The form doesn't ask who is whose parent, so "Parents of Al Ng" could be for any adult.
pub proof fn no_parent_is_overlooked(family: Household, sample: Sample, who: Person) {
  require family.people.has(who) and not who.is_child and family.envelope_for(sample) returns _
  require sample.made_for.is_empty() and family.names_someone_unlisted(sample.line)
  require has_parent_word(sample.line, listing(family.people))

  spec letter = family.envelope_for(sample)
  claim letter.people.is_empty() or (letter.people.has(who) and letter.has_stranger)
}

// Nor does it ask who is related, so "The Ng Family" could be for any adult too.
pub proof fn no_relative_is_overlooked(family: Household, sample: Sample, who: Person) {
  require family.people.has(who) and not who.is_child and family.envelope_for(sample) returns _
  require sample.made_for.is_empty() and family.is_to_a_family(sample.line)

  spec letter = family.envelope_for(sample)
  claim letter.people.is_empty() or letter.people.has(who)
}

// If a letter that could be for someone at home is sent away, the customer chose to forward that
// very name, and had been told that it could mean that person, and if they're staying, told so.
pub proof fn nobody_at_home_loses_mail_unasked(
  family: Household,
  sample: Sample,
  who: Person,
  day: Day,
) {
  require family.people.has(who) and family.could_mean(sample, who) and is_home(who, day)

  spec letter = family.envelope_for(sample)
  claim if letter.outcome(day) is :forwarded(_) {
    any choice in family.choices {
      choice.question.envelope_key == envelope_key(letter.line)
        and choice.answer is :follow(_)
        and (choice.question.staying.has(who.id)
          or (who.is_leaving() and choice.question.leaving.has(who.id)))
    }
  }

  if letter.outcome(day) is :forwarded(address) {
    prove letter.people.has(who)
    prove every one in letter.people { family.people.has(one) }
    prove letter.answer is some(:follow(_))
    prove every one in letter.people {
      every other in letter.people { one.id != other.id or one == other }
    }

    prove any leaver in letter.people {
      letter.answer == :follow(leaver.id) and not is_home(leaver, day)
    }
  }
}

// Someone who isn't listed counts as staying, unless the line is one that the page made up.
pub proof fn no_stranger_loses_mail_unasked(family: Household, letter: Envelope, day: Day) {
  require family.envelopes().has(letter) and family.names_someone_unlisted(letter.line)
  require every made in samples.made_up(family.people) { not read_the_same(letter.line, made.line) }

  claim letter.has_stranger
  claim if letter.outcome(day) is :forwarded(_) {
    any choice in family.choices {
      choice.question.envelope_key == envelope_key(letter.line)
        and choice.answer is :follow(_)
        and choice.question.has_stranger
    }
  }
}

// A choice changes that envelope's answer, and nothing else about it or about any other envelope.
pub proof fn a_choice_settles_just_its_envelope(family: Household, at: Int, answer: Answer?) {
  require family.envelopes() returns _ and 0 <= at < family.envelopes().size
  require having_chosen(family, question_about(family.envelopes()[at]), answer)
    .envelopes() returns _

  spec before = family.envelopes()
  spec after = having_chosen(family, question_about(before[at]), answer).envelopes()
  claim after.size == before.size
  claim after[at] == Envelope { ..before[at], answer }
  claim every other in 0..before.size { other == at or after[other] == before[other] }
}

fn having_chosen(family: Household, question: Question, answer: Answer?) -> Household {
  var changed = family
  changed.choose(question, answer)
  changed
}

// The key is the line's alone, and no edit to the people adds a choice or changes one's key or
// answer. So whatever was edited since, this is what the customer last chose for that very name.
pub proof fn an_answer_is_the_one_given_for_its_name(family: Household, sample: Sample) {
  require family.envelope_for(sample) returns _

  claim if family.envelope_for(sample).answer is some(given) {
    family.choice_for(envelope_key(sample.line)) is some(made) and made.answer == given
  }
}

pub type Correction = add(Person) | update(Person) | remove(PersonId)

fn having_corrected(family: Household, correction: Correction) -> Household {
  var changed = family
  match correction {
    // allow(slow-guard): Only proofs use this.
    :add(person) => changed.add_person(person)
    // allow(slow-guard): Only proofs use this.
    :update(person) => changed.update_person(person)
    :remove(id) => changed.remove_person(id)
  }

  changed
}

// A typed line still has an envelope after any edit to the people. So does a name with a recorded
// choice, if it could mean anyone who is listed then.
pub proof fn no_correction_takes_away_a_name(
  family: Household,
  correction: Correction,
  letter: Envelope,
) {
  require family.envelopes().has(letter)
  require having_corrected(family, correction).envelopes() returns _

  spec after = having_corrected(family, correction)
  claim every line in family.own_lines {
    any kept in after.envelopes() { read_the_same(kept.line, line) }
  }

  claim if family.choice_for(letter.envelope_key) is not none
      and after.could_mean_someone(letter.line) {
    any kept in after.envelopes() { read_the_same(kept.line, letter.line) }
  }

  prove family.choice_for(letter.envelope_key) is none
    or identical(after, family)
    or after.remembers(letter.line)
}

// Whoever the name has come to fit, it's left at the old address unless nothing is in doubt.
pub proof fn a_name_that_was_left_is_never_asked_again(
  family: Household,
  sample: Sample,
  day: Day,
) {
  require family.envelope_for(sample) returns _
  require family.choice_for(envelope_key(sample.line)) is some(made) and made.answer == :keep

  claim if family.envelope_for(sample).outcome(day) returns outcome { outcome != :unsettled }
}

// It stands while its leaver fits it, unless it would take the mail of someone at home unasked.
pub proof fn forwarding_is_kept_if_it_can_stand(
  family: Household,
  sample: Sample,
  made: Choice,
  leaver: Person,
  day: Day,
) {
  require family.envelope_for(sample) returns _
  require family.choice_for(envelope_key(sample.line)) == made and made.answer == :follow(leaver.id)
  require leaver.is_leaving() and family.envelope_for(sample).people.has(leaver)
  require made.question.has_stranger or not family.envelope_for(sample).has_stranger
  require every who in family.envelope_for(sample).people {
    made.question.staying.has(who.id)
      or (who.is_leaving() and made.question.leaving.has(who.id))
      or every other: Day { is_home(leaver, other) or not is_home(who, other) }
  }

  claim if family.envelope_for(sample).outcome(day) returns outcome { outcome != :unsettled }

  spec letter = family.envelope_for(sample)
  prove every who in letter.people { family.people.has(who) }
  prove every who in letter.people { who.id != leaver.id or who == leaver }
  prove letter.answer == made.answer
    or (letter.answer is none and not schedule.needs_answer(letter))
}

// If a letter that could be someone's ever goes where they aren't, they sign for that line. That
// covers a stayer, and also a leaver who is at home or at another address.
pub proof fn nobody_loses_mail_without_signing(
  family: Household,
  letter: Envelope,
  who: Person,
  day: Day,
) {
  require family.envelopes().has(letter) and letter.people.has(who)

  claim if letter.outcome(day) is :forwarded(address) and not is_at(who, address, day) {
    signature_of(who, family.envelopes()) is some(signature) and signature.given_up.has(letter.line)
  }

  prove every person in letter.people { family.people.has(person) }
}

// Whatever was chosen, a letter only goes to where someone it could mean is living that day.
pub proof fn no_mail_goes_to_the_wrong_house(family: Household, sample: Sample, day: Day) {
  claim if family.envelope_for(sample).outcome(day) is :forwarded(address) {
    any who in family.people {
      family.could_mean(sample, who) and who.itinerary.address_on(day) == address
    }
  }
}

// Whether it's listed, covered by a rule or neither, it goes just when and where the page shows.
pub proof fn the_sorter_agrees_with_the_page(family: Household, letter: Envelope) {
  require family.envelopes().has(letter)
  require Card(family.envelopes(), rule.for_leavers(family.people)) returns _

  claim Card(family.envelopes(), rule.for_leavers(family.people)).is_right_for(letter)
}

// A rule only takes the spellings that pass this trial, so it has to be the page's own reading.
pub proof fn a_spelling_is_tried_as_if_typed(family: Household, line: Text, who: Person) {
  require addressee.means_only(line, who, family.people)
  require family.envelope_for(Sample { line, kind: :own }) returns _

  spec letter = family.envelope_for(Sample { line, kind: :own })
  claim not letter.has_stranger and letter.people == [who]
}

pub proof fn each_envelope_is_in_one_pigeonhole(family: Household, letter: Envelope, day: Day) {
  require family.envelopes().has(letter) and letter.outcome(day) returns _
  require pigeonholes.sort(
    family.envelopes(),
    pigeonholes.destinations(family.people),
    day,
  ) returns _

  spec addresses = pigeonholes.destinations(family.people)
  spec holes = pigeonholes.sort(family.envelopes(), addresses, day)
  spec outcome = letter.outcome(day)
  claim any hole in holes {
    is_same_place(outcome, hole.outcome) and hole.letters.has(letter)
  }

  claim every i, one in holes {
    every j, other in holes {
      if one.letters.has(letter) and other.letters.has(letter) { i == j }
    }
  }

  prove every person in letter.people { family.people.has(person) }
  is_sorted_once(family.envelopes(), addresses, letter, day)
}

pub proof fn nobody_has_two_addresses(who: Person, day: Day) {
  spec moves = who.itinerary.moves
  claim every i in 0..moves.size {
    every j in 0..moves.size {
      (a, b) = (moves[i].period, moves[j].period)
      if a.first <= day <= a.last and b.first <= day <= b.last { i == j }
    }
  }
}
