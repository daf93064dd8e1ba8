import locale
import ../request
import ../rules/envelope { Answer, Envelope }
import ../rules/person { Person }

// No option starts out ticked, since forwarding a doubtful name has to be the customer's own act.
pub view ChoiceOptions(letter: Envelope, group: HtmlName) {
  <div class="options" role="radiogroup" aria-label="Where {letter.line} goes">
    <Option
      letter={letter}
      group={group}
      answer={:keep}
      label="Leave at the old address"
      cost="Whoever is there passes it on."
    />
    for leaver in letter.people.filter(it => it.is_leaving()) {
      <Option
        letter={letter}
        group={group}
        answer={:follow(leaver.id)}
        label="Forward with {leaver.names.full()}"
        cost={cost_of_following(letter, leaver)}
      />
    }
  </div>

  // This goes once the name is settled, so it's below the options, where it moves them least.
  if request.family.is_asked_again(letter) {
    <p class="alert warning asked-again">
      "The household has changed since it was settled. Please choose again."
    </p>
  }
}

view Option(letter: Envelope, group: HtmlName, answer: Answer, label: Str, cost: Str) {
  <label class="option">
    <input
      type="radio"
      name={group}
      checked={letter.answer == answer}
      on.change={request.choose(letter, answer)}
    />
    <span><strong>{label}</strong><small>{cost}</small></span>
  </label>
}

pub view UndoChoice(letter: Envelope) {
  if letter.answer is not none {
    <button
      class="link"
      aria-label="Undo choice for {letter.line}"
      on.click={request.choose(letter, none)}
    >
      "Undo choice"
    </button>
  }
}

fn cost_of_following(letter: Envelope, leaver: Person) -> Text {
  var others = letter.people.filter(it => it.id != leaver.id).map(it => told_from(leaver, it))
  if letter.has_stranger { others.push("someone who isn't listed") }
  streets = leaver.itinerary.in_order().map(move => move.address.street).join(", then ")
  "To {streets}, even if it's meant for {locale.list(others, :disjunction)}."
}

// A first name is enough, unless the two share it, as a father and son may.
fn told_from(leaver: Person, other: Person) -> Text {
  if other.names.first == leaver.names.first { other.names.full() } else { other.names.first }
}
