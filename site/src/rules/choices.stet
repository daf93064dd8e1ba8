// What the customer chose for a name, and whether it still stands once the household is corrected.
import json { Json }
import ./days { Day, Period }
import ./envelope { Answer, Envelope, is_home }
import ./person { Person, PersonId }
import ./schedule

// What the customer was looking at when they answered.
pub data Question {
  envelope_key: Text,
  leaving: List<PersonId>,
  staying: List<PersonId>,
  has_stranger: Bool,
}

// Forms are already saved with that name.
pub Question is Json { envelope_key as "line_key" }

pub fn question_about(letter: Envelope) -> Question {
  claim result.envelope_key == letter.envelope_key and result.has_stranger == letter.has_stranger
  claim every person in letter.people {
    if person.is_leaving() { result.leaving.has(person.id) } else { result.staying.has(person.id) }
  }

  // It lists nobody else, so nobody passes for someone whom the customer was asked about.
  claim every id in result.leaving {
    any person in letter.people { person.id == id and person.is_leaving() }
  }

  claim every id in result.staying {
    any person in letter.people { person.id == id and not person.is_leaving() }
  }

  Question {
    envelope_key: letter.envelope_key,
    leaving: letter.people.filter(it => it.is_leaving()).map(it => it.id),
    staying: letter.people.filter(it => not it.is_leaving()).map(it => it.id),
    has_stranger: letter.has_stranger,
  }
}

// `question` never changes, since it's what the customer agreed to. `held_for` has whom the name
// fitted just before the latest edit to the people, if the choice was in use then.
pub data Choice { question: Question, answer: Answer, held_for: Question? = none }

pub fn Choice.new(question: Question, answer: Answer) -> Choice {
  Choice { question, answer, held_for: question }
}

// Sets each choice's `held_for` from its envelope, or to none if that isn't using it.
pub fn with_use_noted(choices: [Choice], letters: [Envelope]) -> List<Choice> {
  in_use = letters.filter(letter => letter.answer is not none).map(letter => question_about(letter))
  choices.map(made => {
    key = made.question.envelope_key
    Choice { ..made, held_for: in_use.first_where(it => it.envelope_key == key) }
  })
}

// With nothing in doubt, a choice is only used if the latest edit didn't change whom its name fits.
// So new dates keep any choice, whether it was made for these very people or kept from others.
pub fn Choice.applies_to(self, unanswered: Envelope) -> Bool {
  asked = question_about(unanswered)
  (@question == asked or @can_stand_for(unanswered))
    and (@held_for == asked or schedule.needs_answer(unanswered))
}

// Forwarding has to go with a leaver whom the name still fits, and take no mail from anyone at home
// whom the customer wasn't asked about. Someone who isn't listed is always at home.
fn Choice.can_stand_for(self, letter: Envelope) -> Bool {
  claim every leaver in letter.people {
    if @answer == :follow(leaver.id)
        and (every other in letter.people { other.id != leaver.id or other == leaver }) {
      result
        == (leaver.is_leaving()
          and (@question.has_stranger or not letter.has_stranger)
          and every who in letter.people {
            @question.warned_of(who)
              or every day: Day { is_home(leaver, day) or not is_home(who, day) }
          })
    }
  }

  :follow(id) = @answer else return true
  leaver = letter.people.first_where(it => it.id == id and it.is_leaving()) else return false
  (@question.has_stranger or not letter.has_stranger)
    and letter.people.all(it => @question.warned_of(it) or not is_left_behind(it, leaver))
}

// Being asked about a leaver's mail isn't agreeing to take it once they stay for good.
fn Question.warned_of(self, person: Person) -> Bool {
  @staying.has(person.id) or (person.is_leaving() and @leaving.has(person.id))
}

fn is_left_behind(person: Person, leaver: Person) -> Bool {
  claim result == any day: Day { is_home(person, day) and not is_home(leaver, day) }

  leaver.itinerary.moves.any(move => is_home_during(person, move.period))
}

fn is_home_during(person: Person, period: Period) -> Bool {
  claim result == any day: Day { period.has(day) and is_home(person, day) }

  var next = period.first
  while person.itinerary.moves.first_where(it => it.period.has(next)) is some(move) {
    // They're away on each of the period's days before `next`.
    invariant period.has(next) and every day: Day {
      not period.has(day) or day >= next or not is_home(person, day)
    }

    if move.period.last >= period.last { return false }
    next = move.period.last + 1
  }

  true
}
