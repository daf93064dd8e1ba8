import locale
import ../request
import ../rules/card { Card, Instruction, StayingName }
import ../rules/envelope { Envelope }
import ./rule_text { RuleKey, RuleText }
import ./wording

pub view SortersCard() {
  live printed = Card(request.letters, request.rules)
  live as_addressed = @printed.as_addressed(request.family.people)

  <header>
    <small>"Sorter's instruction card"</small>
    <h2>{request.family.home.street}</h2>
    <p>{request.family.home.town}</p>
  </header>
  <p class="caution">
    "Do not forward by last name. If the whole line is listed, do as it says. If it isn't, forward "
    "it only if a rule covers it. Deliver anything else as addressed."
  </p>
  if request.rules.any(rule => not rule.pairs.is_empty()) { <RuleKey/> }
  for at, instruction in @printed.instructions key at { <Forwarding instruction={instruction}/> }
  <section class="kept">
    <h3>"Deliver as addressed"</h3>
    <Stayers names={@as_addressed.0}/>
    <Lines letters={@as_addressed.1}/>
    <p>
      <strong>"Also any name with no rule or line here, and any name outside its dates."</strong>
    </p>
  </section>
  if request.letters.any(letter => letter.answer is not none) {
    <small>"★ This could mean more than one person. The customer chose where it goes."</small>
  }
}

view Forwarding(instruction: Instruction) {
  <section class="instruction">
    <h3>"Forward"</h3>
    for rule in instruction.rules key rule.leaver.id { <RuleText rule={rule}/> }
    <Lines letters={instruction.letters}/>
    for move in instruction.moves key move.period.first {
      <p class="route">
        <span>{wording.dates(move.period)}</span>
        <strong>{move.address.line()}</strong>
      </p>
    }
  </section>
}

view Stayers(names: [StayingName]) {
  if names.is_empty() { return }

  <ul class="staying">
    for at, name in names key at {
      <li class.business={name.is_business}>
        {name.text}
        if name.is_chosen { " ★" }
        if name.is_forwarded {
          <small>" (but this very line is under Forward, with a star)"</small>
        }
      </li>
    }
  </ul>
}

// A sorter looks a name up, so they're in alphabetical order.
view Lines(letters: [Envelope]) {
  if letters.is_empty() { return }

  <ul>
    for letter in alphabetical(letters) {
      <li>
        {letter.line} if letter.answer is not none { " ★" }
      </li>
    }
  </ul>
}

fn alphabetical(letters: [Envelope]) -> List<Envelope> {
  var sorted: List<Envelope> = letters
  locale.sort_by(edit sorted, letter => letter.line)
  sorted
}
