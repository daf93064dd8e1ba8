import ../request
import ../rules/envelope { Envelope }
import ../rules/person { Person }
import ../rules/signatures { Signature }
import ./rule_text { RuleKey, RuleText }
import ./wording

pub view Application() {
  live settled = request.letters.filter(letter => letter.answer is not none)

  <header>
    <small>"Part of a household"</small>
    <h2>"Application to Forward Mail"</h2>
  </header>
  <section>
    <h3>"A. Old address"</h3>
    <p class="entry typed">
      if request.family.home.is_complete() { {request.family.home.line()} } else { "Not given" }
    </p>
  </section>
  <section class="leavers">
    <h3>"B. Forward mail for"</h3>
    if request.rules.any(rule => not rule.pairs.is_empty()) { <div class="entry"><RuleKey/></div> }
    <People people={request.family.people.filter(it => it.is_leaving())}/>
  </section>
  <section class="stayers">
    <h3>"C. Keep delivering mail for"</h3>
    <People people={request.family.people.filter(it => not it.is_leaving())}/>
  </section>
  if not @settled.is_empty() {
    <section class="settled">
      <h3>"D. Doubtful names, as the customer settled them"</h3>
      <dl class="entry">
        for letter in @settled {
          <dt class="typed">{letter.line}</dt>
          <dd>{decision(letter)}</dd>
        }
      </dl>
    </section>
  }
}

view People(people: [Person]) {
  for person in people { <Entry person={person}/> }
  if people.is_empty() { <p class="entry typed">"Nobody"</p> }
}

view Entry(person: Person) {
  live signature = signatures.signature_of(person, request.letters)

  <div class="entry">
    <strong class="typed">{person.names.full()}</strong>
    <dl>
      <Field label="Formerly" values={person.names.former_lasts}/>
      <Field label="Also called" values={person.names.other_firsts}/>
      <Field label="Business" values={person.names.businesses}/>
      for move in person.itinerary.in_order() key move.period.first {
        <Field label="New address" values={[move.address.line()]}/>
        <Field label="Dates" values={[wording.dates(move.period)]}/>
      }
    </dl>
    if request.rules.first_where(it => it.leaver.id == person.id) is some(rule) {
      <div class="own-rule"><RuleText rule={rule}/></div>
    }
    if @signature is some(signature) { <PlaceToSign signature={signature}/> }
  </div>
}

view PlaceToSign(signature: Signature) {
  if not signature.given_up.is_empty() {
    <p class="consent">
      "I agree that these may be forwarded with someone else: "
      <span class="typed">{signature.given_up.join("; ")}</span>
    </p>
  }

  <p class="signature">
    <span>
      if signature.is_by_guardian { "Signature of parent or guardian" } else { "Signature" }
    </span>
    <span>"Date"</span>
  </p>
}

view Field(label: Str, values: [Text]) {
  if not values.is_empty() {
    <dt>{label}</dt>
    <dd class="typed">{values.join("; ")}</dd>
  }
}

fn decision(letter: Envelope) -> Text {
  chosen = letter.followed() else return "Leave at the old address"
  "Forward with {chosen.names.full()}"
}
