// Drawn runs of edits and choices, compared with a plain model that goes by each line as it's
// shown.
import ./days { Day }
import ./envelope { Answer, Envelope }
import ./fixtures { college, day, harbor, household_of, james, julia, maya, move, plans }
import ./household { Household }
import ./itinerary { Itinerary }
import ./person { Names, Person, PersonId }
import ./samples { Sample }
import ./schedule
import ./choices

type First = james | julia | joy | tom
type Last = okafor | brandt
type Plan = stays | march | june | term

fn Plan.itinerary(self) -> Itinerary {
  match self {
    :stays => Itinerary()
    :march => plans([move(harbor, "2027-03-01")])
    :june => plans([move(harbor, "2027-06-01")])
    :term => plans([move(college, "2027-02-01", "2027-05-31")])
  }
}

// Nobody moves between one of these and the next.
fn telling_days() -> List<Day> {
  ["2027-01-01", "2027-02-01", "2027-03-01", "2027-06-01"].map(date => day(date))
}

// A number picks among the people or the doubtful names that there are.
type Step =
  | add(First, Plan)
  | remove(u8)
  | rename(u8, First)
  | marry(u8, Last, keeps_former: Bool)
  | replan(u8, Plan)
  | choose(u8, u8)
  | undo(u8)

// `shown` is the envelope as the customer answered it.
data Made { shown: Envelope, answer: Answer }

fn is_away(person: Person, on: Day) -> Bool { person.itinerary.address_on(on) is not none }

fn is_in_doubt(letter: Envelope) -> Bool {
  telling_days().any(on => Envelope { ..letter, answer: none }.outcome(on) == :unsettled)
}

fn sides(letter: Envelope) -> (List<(PersonId, Bool)>, Bool) {
  (letter.people.map(it => (it.id, it.is_leaving())), letter.has_stranger)
}

fn Made.can_stand(self, letter: Envelope) -> Bool {
  :follow(id) = @answer else return true
  leaver = letter.people.first_where(it => it.id == id) else return false
  if not leaver.is_leaving() or (letter.has_stranger and not @shown.has_stranger) { return false }

  for on in telling_days().filter(on => is_away(leaver, on)) {
    for person in letter.people.filter(it => not is_away(it, on)) {
      was = @shown.people.first_where(it => it.id == person.id) else return false
      if was.is_leaving() and not person.is_leaving() { return false }
    }
  }

  true
}

fn save(edit family: Household, person: Person) {
  if family.namesake(person.names, except: person.id) is none { family.update_person(person) }
}

fn take_step(edit family: Household, edit made: Map<Text, Made>, step: Step, letters: [Envelope]) {
  people = copy family.people
  doubtful = letters.filter(letter => schedule.is_doubtful(letter))
  match step {
    :add(first, plan) if people.size < 5 => {
      names = Names { first: first.name, middle: "{people.size}", last: "Okafor" }
      person = Person { ..james, names, itinerary: plan.itinerary() }
      if family.namesake(names) is none { family.add_person(person) }
    }
    :remove(pick) if not people.is_empty() => family.remove_person(people[pick % people.size].id)
    :rename(pick, first) if not people.is_empty() => {
      was = people[pick % people.size]
      save(edit family, Person { ..was, names: Names { ..was.names, first: first.name } })
    }
    :marry(pick, last, keeps_former) if not people.is_empty() => {
      was = people[pick % people.size]
      former_lasts: List<Text> = if keeps_former { [was.names.last] } else { [] }
      save(edit family, Person {
        ..was,
        names: Names { ..was.names, last: last.name, former_lasts },
      })
    }
    :replan(pick, plan) if not people.is_empty() =>
      save(edit family, Person { ..people[pick % people.size], itinerary: plan.itinerary() })
    :choose(pick, option) if not doubtful.is_empty() =>
      choose(edit family, edit made, doubtful[pick % doubtful.size], option)
    :undo(pick) if not doubtful.is_empty() => {
      letter = doubtful[pick % doubtful.size]
      family.choose(choices.question_about(letter), none)
      _ = made.swap_remove(letter.line.lower_ascii())
    }
    else => {}
  }
}

fn choose(edit family: Household, edit made: Map<Text, Made>, shown: Envelope, option: Int) {
  leavers = shown.people.filter(it => it.is_leaving())
  options = leavers.map(it => Answer.follow(it.id)) + [Answer.keep]
  answer = options[option % options.size]
  family.choose(choices.question_about(shown), answer)
  made[shown.line.lower_ascii()] = Made { shown, answer }
}

// A typed line stays, and a settled name stays just while it fits someone.
fn expect_no_name_lost(family: Household, made: Map<Text, Made>, letters: [Envelope]) {
  shown = letters.map(letter => letter.line.lower_ascii())
  for line in typed { expect shown.has(line.lower_ascii()) }
  for line, _ in made {
    fits_someone = not family.envelope_for(Sample { line, kind: :own }).people.is_empty()
    is_typed = typed.any(it => it.lower_ascii() == line)
    expect (line, shown.has(line)) == (line, fits_someone or is_typed)
  }
}

const typed: List<Text> = [
  "Okafor, Julia", "Okafor/Julia", "Okafor, J.", "Okafor, Tom", "Julia & Tom Okafor", "M. Okafor",
]

test "each name has just the choice that was made for it, wherever that can stand" (
  steps: (Step, Step, Step, Step, Step, Step),
  option: u8,
) {
  set_time_limit(120s)
  plain = [james, julia, maya].map(it => {
    Person { ..it, names: Names { first: it.names.first, last: "Okafor" } }
  })

  var family = household_of(plain), made = Map<Text, Made>()
  for line in typed { family.add_line(line) }

  for at, letter in family.envelopes().filter(it => is_in_doubt(it)) {
    if (option + at) % 5 > 0 { choose(edit family, edit made, letter, option + at) }
  }

  var before = family.envelopes()
  for step in [steps.0, steps.1, steps.2, steps.3, steps.4, steps.5] {
    take_step(edit family, edit made, step, before)
    after = family.envelopes()
    for letter in after {
      key = letter.line.lower_ascii()
      is_untouched = before.any(was => {
        was.line.lower_ascii() == key and was.answer is not none and sides(was) == sides(letter)
      })

      var expected: Answer? = none
      if made.get(key) is some(last) and last.can_stand(letter) {
        if is_in_doubt(letter) or is_untouched { expected = last.answer }
      }

      expect (letter.line, letter.answer) == (letter.line, expected)
    }

    expect_no_name_lost(family, made, after)
    before = after
  }
}
