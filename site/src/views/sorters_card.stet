import locale
import ../request
import ../rules/card { Card, Instruction }
import ../rules/envelope { Envelope }
import ./wording

pub view SortersCard() {
  live printed = Card(request.letters)

  <header>
    <small>"Sorter's instruction card"</small>
    <h2>{request.family.home.street}</h2>
    <p>{request.family.home.town}</p>
  </header>
  <p class="caution">"Do not forward by last name. Match the whole line."</p>
  for at, instruction in @printed.instructions key at { <Forwarding instruction={instruction}/> }
  <section class="kept">
    <h3>"Deliver as addressed"</h3>
    <Lines letters={@printed.kept}/>
    <p><strong>"Also any name that isn't on this card, and any name outside its dates."</strong></p>
  </section>
  if request.letters.any(letter => letter.answer is not none) {
    <small>"★ This could mean more than one person. The customer chose where it goes."</small>
  }
}

view Forwarding(instruction: Instruction) {
  <section class="instruction">
    <h3>"Forward"</h3>
    <Lines letters={instruction.letters}/>
    for move in instruction.moves key move.period.first {
      <p class="route">
        <span>{wording.dates(move.period)}</span>
        <strong>{move.address.line()}</strong>
      </p>
    }
  </section>
}

// A sorter looks a name up, so they're in alphabetical order.
view Lines(letters: [Envelope]) {
  <ul>
    for letter in alphabetical(letters) {
      <li>
        {letter.line} if letter.answer is not none { " ★" }
      </li>
    }
  </ul>
}

fn alphabetical(letters: [Envelope]) -> List<Envelope> {
  var sorted: List<Envelope> = letters
  locale.sort_by(edit sorted, letter => letter.line)
  sorted
}
