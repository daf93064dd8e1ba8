import ../request
import ../rules/days { Day, Period }
import ../rules/person { Person }
import ../rules/scale
import ./wording

// Shows where each person's mail goes over time. An unseen slider lies over the bars, so the whole
// picture can be dragged, and the arrow keys move a day at a time.
pub view Timeline(day: Day, on.pick: Day) {
  live shown = scale.range(request.family.people, request.today)

  <div class="timeline">
    for person in request.family.people {
      <span class="who">{person.names.full()}</span>
      <Track person={person} shown={@shown}/>
    }
    <div class="ends">
      <span>{wording.date(@shown.first)}</span>
      <span>{wording.date(@shown.last)}</span>
    </div>
    <div class="scrubber">
      <input
        type="range"
        aria-label="Slide through the dates"
        aria-valuetext={wording.date(day)}
        min={@shown.first}
        max={@shown.last}
        value={day}
        on.input={on.pick(value)}
      />
      if @shown.has(day) {
        middle = (scale.percent_at(@shown, day) + scale.percent_at(@shown, day + 1)) / 2.0
        <span class="needle" style.left="{middle}%"></span>
      }
    </div>
  </div>
}

view Track(person: Person, shown: Period) {
  <div class="track">
    if not person.is_leaving() { <span class="at-home">"At the old address throughout"</span> }
    for move in person.itinerary.in_order() key move.period.first {
      start = scale.percent_at(shown, move.period.first)
      width = scale.percent_at(shown, move.period.last + 1) - start
      <span
        class="bar place-{request.color_of(move.address)}"
        role="img"
        aria-label="{move.address.street}: {wording.dates(move.period)}"
        style.left="{start}%"
        style.width="{width}%"
      >
        {move.address.street}
      </span>
    }
  </div>
}
