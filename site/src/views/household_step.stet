import avatar { Avatar }
import icons { Icon }
import widgets/dialog
import ../request
import ../rules/draft { Draft }
import ../rules/person { Person }
import ./person_form { PersonForm }
import ./wording

pub view HouseholdStep() {
  var editing: Draft? = none

  <div class="card home">
    <hgroup>
      <h2>"Old address"</h2>
      <p>"Where everyone's mail comes now."</p>
    </hgroup>
    <label>
      "Street"
      <input
        autocomplete="off"
        value={request.family.home.street}
        on.input={request.set_street(value)}
      />
    </label>
    <label>
      "Town and postal code"
      <input
        autocomplete="off"
        value={request.family.home.town}
        on.input={request.set_town(value)}
      />
    </label>
  </div>
  <div class="sides">
    <Side is_leaving={true} on.open={@editing = value}/>
    <Side is_leaving={false} on.open={@editing = value}/>
  </div>
  if @editing is some(start) { <PersonForm start={start} on.close={@editing = none}/> }
}

view Side(is_leaving: Bool, on.open: Draft) {
  live people = request.family.people.filter(person => person.is_leaving() == is_leaving)

  <section class="stack" class.leaving={is_leaving} class.staying={not is_leaving} tabindex="-1">
    <h2>
      if is_leaving {
        <Icon name={icons.truck}/>
        "Who is leaving"
      } else {
        <Icon name={icons.house}/>
        "Who is staying"
      }
    </h2>
    for person in @people {
      <PersonCard person={person} on.open={on.open(Draft.from(person))}/>
    }
    if @people.is_empty() {
      <p class="muted">
        if is_leaving {
          "Add each person who is moving out, for good or for a while."
        } else {
          "Add everyone who stays, children too, so that their mail is protected."
        }
      </p>
    }
    <button class="add" on.click={on.open(Draft { is_leaving })}>
      <Icon name={icons.plus}/>
      if is_leaving { "Add someone leaving" } else { "Add someone staying" }
    </button>
  </section>
}

view PersonCard(person: Person, on.open) {
  action remove() {
    skip if running

    (id, question) = (person.id, "Remove {person.names.full()}?")
    detail = "The form will no longer check envelopes against their names."
    if await dialog.confirm(question, detail, accept: "Remove", is_destructive: true) {
      request.remove_person(id)
    }
  }

  name = person.names.full()

  <article class="card person">
    <header>
      <Avatar name={name} aria-hidden="true"/>
      <h3>{name}</h3>
      if person.is_child { <span class="badge">"Under 18"</span> }
      <div class="tools">
        <button class="ghost icon" aria-label="Edit {name}" on.click={on.open()}>
          <Icon name={icons.pencil}/>
        </button>
        <button class="ghost icon" aria-label="Remove {name}" on.click={remove()}>
          <Icon name={icons.trash_2}/>
        </button>
      </div>
    </header>
    <dl>
      <Fact label="Titles" values={person.names.titles.map(title => "{title.label}")}/>
      <Fact label="Also called" values={person.names.other_firsts}/>
      <Fact label="Formerly" values={person.names.former_lasts}/>
      <Fact label="Business" values={person.names.businesses}/>
    </dl>
    for move in person.itinerary.in_order() key move.period.first {
      <p class="move">
        <strong>{move.address.line()}</strong>
        <span>{wording.dates(move.period)}</span>
      </p>
    }
  </article>
}

view Fact(label: Str, values: [Text]) {
  if not values.is_empty() {
    <dt>{label}</dt>
    <dd>{values.join(", ")}</dd>
  }
}
