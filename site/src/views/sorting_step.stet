import icons { Icon }
import locale
import time { Date }
import ../request
import ../rules/days { Day }
import ../rules/household
import ../rules/pigeonholes { Pigeonhole }
import ../rules/scale
import ../rules/spelling
import ./letter { Letter }
import ./letter_details { LetterDetails }
import ./timeline { Timeline }

// The page opens on the day when the last of the leavers sets out, unless that has passed.
fn opening_day() -> Day {
  departures = request.family.people.filter_map(it => it.itinerary.in_order().first()?.period.first)
  max(departures.max() else request.today, request.today)
}

pub view SortingStep() {
  var picked: Date? = Date.from_day_number(opening_day())
  var opened: Text? = none

  live day = @picked?.day_number() else opening_day()
  live holes = pigeonholes.sort(request.letters, request.destinations, @day)
  live changes = scale.changes(request.family.people)
  live previous = @changes.last_where(change => change < @day)
  live next = @changes.first_where(change => change > @day)

  fn pick(wanted: Day?) { @picked = wanted.map(number => Date.from_day_number(number)) }

  <div class="card stack">
    <header class="day">
      <hgroup>
        <h2>"The mail on {locale.date(Date.from_day_number(@day), :full)}"</h2>
        <p>
          "Drag along the timeline to see where {request.letters.size} sample envelopes would go. "
          "Open one to see why."
        </p>
      </hgroup>
      <div class="row">
        <button
          class="icon"
          aria-label="Previous change"
          data-tip="Previous change"
          disabled={@previous is none}
          on.click={pick(@previous)}
        >
          <Icon name={icons.chevron_first}/>
        </button>
        <input type="date" aria-label="Day to test" value={edit @picked}/>
        <button
          class="icon"
          aria-label="Next change"
          data-tip="Next change"
          disabled={@next is none}
          on.click={pick(@next)}
        >
          <Icon name={icons.chevron_last}/>
        </button>
      </div>
    </header>
    <Timeline day={@day} on.pick={pick(value)}/>
  </div>
  <div class="frame">
    for at, hole in @holes key at { <Hole hole={hole} on.open={@opened = value}/> }
  </div>
  <OwnLineForm on.open={@opened = value}/>
  if @opened is some(line) and request.find_letter(line) is some(found) {
    <LetterDetails letter={found} day={@day} on.close={@opened = none}/>
  }
}

view OwnLineForm(on.open: Text) {
  var typed = ""

  live is_too_long = household.is_too_long(@typed)

  fn submit() {
    if not spelling.has_words(@typed) or @is_too_long { return }
    request.add_line(@typed)
    on.open(@typed)
    @typed = ""
  }

  <form class="card own-line" on.submit={submit()}>
    <label for="own-line">"Try a name from your real mail"</label>
    <input
      id="own-line"
      autocomplete="off"
      placeholder="Type it as it's printed"
      value={edit @typed}
    />
    <button disabled={not spelling.has_words(@typed)}>"Test it"</button>
    if @is_too_long {
      <p class="alert danger" role="alert">
        "A line can have up to {household.longest_line} characters. Shorten this one."
      </p>
    }
  </form>
}

view Hole(hole: Pigeonhole, on.open: Text) {
  <section class="hole">
    <header>
      match hole.outcome {
        :stays => <h3 class="place-home"><small>"Stays at"</small>" the old address"</h3>
        :unsettled => <h3 class="place-unsettled">
          <small>"Not forwarded"</small>" until you choose"
        </h3>
        :forwarded(address) => {
          <h3 class="place-{request.color_of(address)}">
            <small>"Forwarded to"</small>" {address.street}"
          </h3>
        }
      }
      <span class="count">{hole.letters.size}</span>
    </header>
    <ul>
      for letter in hole.letters {
        <li>
          <button class="plain" aria-label="Open {letter.line}" on.click={on.open(letter.line)}>
            <Letter
              line={letter.line}
              kind={letter.kind}
              home={request.family.home}
              outcome={hole.outcome}
              is_stacked={true}
            />
          </button>
        </li>
      }
    </ul>
    if hole.letters.is_empty() { <p>"Nothing on this day"</p> }
  </section>
}
