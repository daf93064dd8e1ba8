// The page's state: the request that's being filled in.
import locale
import storage
import ./rules/address { Address }
import ./rules/addressee { envelope_key }
import ./rules/card
import ./rules/choices
import ./rules/days { Day }
import ./rules/envelope { Answer, Envelope }
import ./rules/example
import ./rules/household { Household }
import ./rules/person { Person, PersonId }
import ./rules/pigeonholes
import ./rules/rule
import ./rules/schedule

// style.css has this many colors for places.
const color_count = 6

// The computer may be a shared one at the counter, so the request goes when the tab is closed.
live saved = storage.slot("request", Household(), area: :session)

pub live family = @saved.value
pub live is_blank = @family.is_blank() and not @saved.is_unreadable
pub live letters = @family.envelopes()
pub live unsettled = @letters.filter(letter => schedule.needs_answer(letter))
pub live destinations = pigeonholes.destinations(@family.people)

// Rules are slow to work out, so they follow just the people, and not each choice.
live people = @family.people
pub live rules = rule.for_leavers(@people)

pub var today: Day = locale.local_date(Clock.now())?.day_number() else panic("today has a date")

task bring_up_to_date {
  if @family.is_old_form { @saved.change(it => it.bring_up_to_date()) }
}

pub fn find_letter(line: Str) -> Envelope? {
  key = envelope_key(line)
  @letters.first_where(letter => letter.envelope_key == key)
}

// Only an envelope that's one leaver's has to wait for the rules.
pub fn covered_for(letter: Envelope) -> Person? {
  if letter.people is [only] and only.is_leaving() {
    card.covered_for(letter, @rules)
  } else {
    none
  }
}

pub fn color_of(address: Address) -> Int {
  position = @destinations.find_where(it => it.key() == address.key()) else 0
  position % color_count
}

pub fn set_street(street: Str) { @saved.change(it => it.home.street = street) }
pub fn set_town(town: Str) { @saved.change(it => it.home.town = town) }

pub fn add_person(person: Person) { @saved.change(it => it.add_person(person)) }
pub fn update_person(person: Person) { @saved.change(it => it.update_person(person)) }
pub fn remove_person(id: PersonId) { @saved.change(it => it.remove_person(id)) }

pub fn add_line(line: Str) { @saved.change(it => it.add_line(line)) }
pub fn remove_line(line: Str) { @saved.change(it => it.remove_line(line)) }

pub fn load_example() { @saved.set(example.okafors(@today)) }

pub fn erase() {
  // The slot keeps a form that it couldn't read, and moves it to the second key at the next save.
  for key in ["request", "request.unread"] { _ = Storage.set(:session, key, none) }
  @saved.set(Household())
}

pub fn choose(letter: Envelope, answer: Answer?) {
  @saved.change(it => it.choose(choices.question_about(letter), answer))
}

pub fn keep_the_rest() {
  questions = @unsettled.map(letter => choices.question_about(letter))
  @saved.change(it => {
    for question in questions { it.choose(question, :keep) }
  })
}
