// Everything that the customer has told us, and the sample envelopes that follow from it.
import json { Json }
import ./address { Address }
import ./addressee { Addressee, Listed, envelope_key, fits_someone, listing }
import ./choices { Choice, Question, question_about, with_use_noted }
import ./envelope { Answer, Envelope }
import ./person { Names, Person, PersonId }
import ./samples { Sample, NotedLine, read_the_same }
import ./spelling
import ./schedule

part old_forms

// In characters, once it's tidied. A saved form may have a longer line, from before the limit.
pub const longest_line = 200

pub fn is_too_long(line: Str) -> Bool { spelling.tidy(line).char_count() > longest_line }

// `noted_lines` has the lines that had a choice just before the latest edit to the people, so that
// they outlast it. It doesn't say which are settled now.
pub type Household {
  pub home: Address = Address {},
  pub readonly people: List<Person> = [],
  pub readonly own_lines: List<Text> = [],
  pub readonly choices: List<Choice> = [],
  noted_lines: List<NotedLine> = [],
  next_id: Int = 0,
  // An old form has no such field, and so is read with the default. `Household.new` sets it false.
  pub readonly is_old_form: Bool = true,
}
  // No id is used twice, so that a newcomer can't inherit an answer that was about someone else.
  claim every person in @people { Int(person.id) < @next_id }
  // allow(slow-guard): A household has only a few people, each of them typed by hand.
  claim every later in 0..@people.size {
    every earlier in 0..later { @people[earlier].id != @people[later].id }
  }
  // Nobody is listed twice, or they could be given two addresses on one date.
  claim have_different_names(@people)
  // No name is long enough to stall the page.
  claim every person in @people { person.names.too_long() is none }

// Forms are already saved with that name.
pub Household is Json { noted_lines as "settled" }

fn have_different_names(people: [Person]) -> Bool {
  // A saved form is checked with this, whatever it holds.
  claim never panics
  claim terminates

  every later in 0..people.size {
    every earlier in 0..later { people[earlier].names.key() != people[later].names.key() }
  }
}

pub fn Household.new() -> Household { Household { is_old_form: false } }

pub fn Household.is_blank(self) -> Bool {
  claim result == (self == Household { next_id: @next_id, is_old_form: @is_old_form })

  @home == Address {}
    and @people.is_empty()
    and @own_lines.is_empty()
    and @choices.is_empty()
    and @noted_lines.is_empty()
}

// Returns whoever has this full name already. `except` is someone who is being edited.
pub fn Household.namesake(self, names: Names, except: PersonId? = none) -> Person? {
  claim (result is none)
    == every other in @people { other.id == except or other.names.key() != names.key() }

  @people.first_where(other => other.id != except and other.names.key() == names.key())
}

// The person is given a new id.
pub fn Household.add_person(edit self, person: Person) {
  require @namesake(person.names) is none and person.names.too_long() is none
  claim @people == old @people + [Person { ..person, id: PersonId(old @next_id) }]
  claim @next_id > old @next_id
  claim identical(self, Household {
    ..old self,
    people: @people,
    choices: @choices,
    noted_lines: @noted_lines,
    next_id: @next_id,
  })

  claim are_as_chosen(@choices, old @choices) and @remembers_chosen_lines(old self)

  @prepare_for_edit()
  @people.push(Person { ..person, id: PersonId(@next_id) })
  @next_id += 1
}

pub fn Household.update_person(edit self, person: Person) {
  require @namesake(person.names, except: person.id) is none and person.names.too_long() is none
  claim @people.size == (old @people).size
  claim every i, was in old @people {
    @people[i] == if was.id == person.id { person } else { was }
  }

  claim identical(self, Household {
    ..old self,
    people: @people,
    choices: @choices,
    noted_lines: @noted_lines,
  })

  claim are_as_chosen(@choices, old @choices)
  claim identical(self, old self) or @remembers_chosen_lines(old self)

  at = @people.find_where(it => it.id == person.id) else return
  @prepare_for_edit()
  @people[at] = person
}

pub fn Household.remove_person(edit self, id: PersonId) {
  claim every person: Person {
    @people.has(person) == ((old @people).has(person) and person.id != id)
  }

  claim identical(self, Household {
    ..old self,
    people: @people,
    choices: @choices,
    noted_lines: @noted_lines,
  })

  claim are_as_chosen(@choices, old @choices)
  claim identical(self, old self) or @remembers_chosen_lines(old self)

  at = @people.find_where(it => it.id == id) else return
  @prepare_for_edit()
  _ = @people.remove(at)
}

// No choice is added or lost, and each has the name, the people and the answer that it had.
spec fn are_as_chosen(now: [Choice], before: [Choice]) -> Bool {
  now.size == before.size and every at, made in before {
    now[at].question == made.question and now[at].answer == made.answer
  }
}

pub spec fn Household.remembers(self, line: Str) -> Bool {
  any name in @noted_lines { name.line == line }
}

spec fn Household.remembers_chosen_lines(self, before: Household) -> Bool {
  before.choices.is_empty()
    or every sample in samples_for(before.people, before.own_lines, before.noted_lines) {
      before.choice_for(envelope_key(sample.line)) is none or @remembers(sample.line)
    }
}

// Takes the two notes that can't be worked out once the people have been edited.
fn Household.prepare_for_edit(edit self) {
  claim identical(self, Household { ..old self, choices: @choices, noted_lines: @noted_lines })
  claim are_as_chosen(@choices, old @choices) and @remembers_chosen_lines(old self)

  letters = @envelopes_with_a_choice()
  @noted_lines = @lines_to_note(letters)
  @choices = with_use_noted(@choices, letters)
}

// The choice may be out of use.
fn Household.envelopes_with_a_choice(self) -> List<Envelope> {
  claim @choices.is_empty() or every sample in samples_for(@people, @own_lines, @noted_lines) {
    @choice_for(envelope_key(sample.line)) is none
      or any letter in result { letter.line == sample.line }
  }

  if @choices.is_empty() { return [] }

  samples_for(@people, @own_lines, @noted_lines)
    .filter(sample => @choice_for(envelope_key(sample.line)) is not none)
    .map(sample => @envelope_for(sample))
}

// A line that fits nobody has no envelope, but stays noted, since a later edit may make it fit.
fn Household.lines_to_note(self, letters: [Envelope]) -> List<NotedLine> {
  claim every letter in letters {
    any name in result { name.line == letter.line }
  }

  unfitted = @noted_lines.filter(name => {
    key = envelope_key(name.line)
    @choice_for(key) is not none and not letters.any(letter => letter.envelope_key == key)
  })

  letters.map(letter => NotedLine { line: letter.line, kind: letter.kind }) + unfitted
}

// It's saved even if a sample reads the same, since an edit may take that sample away.
pub fn Household.add_line(edit self, line: Str) {
  require not is_too_long(line)
  claim any own in @own_lines { envelope_key(own) == envelope_key(spelling.tidy(line)) }
  claim every own in old @own_lines { @own_lines.has(own) }
  claim identical(self, Household { ..old self, own_lines: @own_lines })

  tidied = spelling.tidy(line)
  key = envelope_key(tidied)
  if not @own_lines.any(own => envelope_key(own) == key) { @own_lines.push(tidied) }
}

pub fn Household.remove_line(edit self, line: Str) {
  claim every own in old @own_lines {
    @own_lines.has(own) == (envelope_key(own) != envelope_key(line))
  }

  claim every name in old @noted_lines {
    @noted_lines.has(name) == (envelope_key(name.line) != envelope_key(line))
  }

  claim identical(self, Household { ..old self, own_lines: @own_lines, noted_lines: @noted_lines })

  removed = envelope_key(line)
  @own_lines = @own_lines.filter(own => envelope_key(own) != removed)
  @noted_lines = @noted_lines.filter(name => envelope_key(name.line) != removed)
}

// An answer of none takes the choice back.
pub fn Household.choose(edit self, question: Question, answer: Answer?) {
  // Answering about one name never makes a choice about another.
  claim every choice in @choices {
    (old @choices).has(choice) or (choice.question == question and answer == choice.answer)
  }

  // The answer is recorded, and every other line keeps its own.
  claim @choice_for(question.envelope_key) == answer.map(given => Choice(question, given))
  claim every other: Text {
    other == question.envelope_key or @choice_for(other) == (old self).choice_for(other)
  }

  claim identical(self, Household { ..old self, choices: @choices })

  @choices.retain(made => made.question.envelope_key != question.envelope_key)
  if answer is some(given) { @choices.push(Choice(question, given)) }
}

// Returns what was last chosen for a line, whether or not it still applies.
pub fn Household.choice_for(self, key: Str) -> Choice? {
  @choices.first_where(made => made.question.envelope_key == key)
}

pub fn Household.is_asked_again(self, letter: Envelope) -> Bool {
  @choice_for(letter.envelope_key) is not none and schedule.needs_answer(letter)
}

pub fn Household.envelopes(self) -> List<Envelope> {
  claim every letter in result {
    any sample in samples_for(@people, @own_lines, @noted_lines) { letter == @envelope_for(sample) }
  }

  claim every later in 0..result.size {
    every earlier in 0..later { not read_the_same(result[earlier].line, result[later].line) }
  }

  // None is left out, whether it was made up or typed in.
  claim every line in @own_lines {
    any letter in result { read_the_same(letter.line, line) }
  }

  claim every name in @noted_lines {
    not @could_mean_someone(name.line)
      or any letter in result { read_the_same(letter.line, name.line) }
  }

  claim every sample in samples.made_up(@people) {
    any letter in result {
      read_the_same(letter.line, sample.line) and every person in @people {
        not sample.made_for.has(person.id) or letter.people.has(person)
      }
    }
  }

  claim every person in @people {
    every line: Text {
      if samples.is_usual_for(line, person.names) {
        any letter in result {
          read_the_same(letter.line, line) and letter.people.has(person)
        }
      }
    }
  }

  claim every one in @people {
    every other in @people {
      if one.id != other.id and not one.is_child and not other.is_child {
        any letter in result { letter.people.has(one) and letter.people.has(other) }
      }
    }
  }

  claim every letter in result {
    if @names_someone_unlisted(letter.line) and not letter.has_stranger {
      any made in samples.made_up(@people) { read_the_same(letter.line, made.line) }
    }
  }

  all = samples_for(@people, @own_lines, @noted_lines)
  prove every name in @noted_lines {
    not @could_mean_someone(name.line)
      or any sample in all { read_the_same(sample.line, name.line) }
  }

  all.map(sample => @envelope_for(sample))
}

fn samples_for(people: [Person], own_lines: [Text], noted_lines: [NotedLine]) -> List<Sample> {
  samples.generate(people, own_lines, noted_lines.filter(name => fits_someone(name.line, people)))
}

pub spec fn Household.could_mean(self, sample: Sample, person: Person) -> Bool {
  Addressee(sample.line, @people, made_for: sample.made_for).could_mean(person)
}

pub spec fn Household.could_mean_someone(self, line: Text) -> Bool {
  any person in @people { @could_mean(Sample { line, kind: :own }, person) }
}

pub spec fn Household.names_someone_unlisted(self, line: Str) -> Bool {
  addressee.has_unlisted_name(line, listing(@people))
    and every person in @people { not addressee.names_their_business(line, person.names) }
}

pub spec fn Household.is_to_a_family(self, line: Str) -> Bool {
  addressee.has_family_word(line, listing(@people))
    and every person in @people { not addressee.names_their_business(line, person.names) }
}

pub fn Household.envelope_for(self, sample: Sample) -> Envelope {
  claim result.line == sample.line and result.envelope_key == envelope_key(sample.line)
  claim every person in @people {
    if @could_mean(sample, person) { result.people.has(person) }
  }

  claim every person in result.people { @people.has(person) and @could_mean(sample, person) }
  claim every person in @people {
    if addressee.has_own_name(sample.line, Listed(person), listing(@people))
        or person.names.businesses.has(sample.line) {
      result.people.has(person)
    }
  }

  claim if sample.made_for.is_empty() and @names_someone_unlisted(sample.line) {
    result.has_stranger
  }

  claim every person in @people {
    if sample.made_for.is_empty()
        and @names_someone_unlisted(sample.line)
        and addressee.has_parent_word(sample.line, listing(@people)) {
      person.is_child or result.people.is_empty() or result.people.has(person)
    }
  }

  claim every person in @people {
    if sample.made_for.is_empty() and @is_to_a_family(sample.line) {
      person.is_child or result.people.is_empty() or result.people.has(person)
    }
  }

  claim result.answer == @answer_for(Envelope { ..result, answer: none })
  claim if result.answer is some(given) {
    any made in @choices {
      made.question.envelope_key == result.envelope_key and made.answer == given
    }
  }

  meant = Addressee(sample.line, @people, made_for: sample.made_for)
  letter = Envelope {
    line: sample.line,
    envelope_key: envelope_key(sample.line),
    kind: sample.kind,
    people: meant.among(@people),
    has_stranger: meant.has_stranger,
  }

  Envelope { ..letter, answer: @answer_for(letter) }
}

fn Household.answer_for(self, unanswered: Envelope) -> Answer? {
  made = try @choice_for(unanswered.envelope_key)
  if made.applies_to(unanswered) { made.answer } else { none }
}
