import icons { Icon }
import ../request
import ../rules/readiness { Obstacle }
import ./application { Application }
import ./sorters_card { SortersCard }

pub view ApplicationStep() {
  live obstacles = readiness.obstacles(request.family)
  live is_draft = not @obstacles.is_empty()

  <div class="verdict screen-only">
    <hgroup>
      <h2>
        if @is_draft { "Not ready yet" } else { "Ready to sign" }
      </h2>
      <p>
        if @is_draft {
          "Here is how it looks so far."
        } else {
          "Hand in both parts at the counter."
        }
      </p>
    </hgroup>
    <button class="primary" disabled={@is_draft} on.click={Window.print()}>
      <Icon name={icons.printer}/>
      "Print the application and card"
    </button>
    for at, obstacle in @obstacles key at { <p class="alert danger">{explain(obstacle)}</p> }
    if request.family.people.all(person => person.is_leaving()) {
      <p class="alert warning">
        "Nobody is listed as staying. If someone is, add them, so that their names are checked."
      </p>
    }
  </div>
  <div class="sheets">
    <Sheet is_draft={@is_draft}><Application/></Sheet>
    <Sheet is_draft={@is_draft} is_card={true}><SortersCard/></Sheet>
  </div>
}

// The browser can print at any time, so a draft says so on the paper itself.
view Sheet(is_draft: Bool, is_card: Bool = false, children: view()) {
  <article class="sheet light" class.manila={is_card}>
    if is_draft { <p class="draft">"Draft. Not to be acted on."</p> }
    children()
  </article>
}

fn explain(obstacle: Obstacle) -> Text {
  match obstacle {
    :no_old_address => "Give the old street and town under Household."
    :nobody_leaving => "Nobody is leaving, so there's nothing to forward."
    :forwards_to_old_address =>
      "A new address is the same as the old one. Correct it under Household."
    :unsettled(count) => "Settle {count.with_noun("more name", "more names")} under Choices."
  }
}
