// The stretch of days that the timeline shows.
import ./days { Day, Period }
import ./person { Person }

const least_margin = 10

// Returns each day on which someone's mail starts going somewhere else, in order.
pub fn changes(people: [Person]) -> List<Day> {
  var found = Set<Day>()
  for move in people.flat_map(person => person.itinerary.moves) {
    found.add(move.period.first)
    if move.period.last < days.forever { found.add(move.period.last + 1) }
  }

  found.keys().sorted()
}

// The range has today and every change, with room on each side. There's more at the end, so that
// the last address has room for its label.
pub fn range(people: [Person], today: Day) -> Period {
  marked = changes(people)
  first = min(today, marked.first() else today)
  last = max(today, marked.last() else today)
  margin = max(least_margin, (last - first) / 10)
  Period { first: max(days.earliest, first - margin), last: min(days.forever, last + 2 * margin) }
}

// Returns how far along the range a day starts.
pub fn percent_at(shown: Period, day: Int) -> F64 {
  count = shown.last - shown.first + 1
  100.0 * F64((day - shown.first).clamp(0, count)) / F64(count)
}

test "the range has today and every change" (person: Person, today: Day) {
  shown = range([person], today)
  expect shown.has(today) and changes([person]).all(day => shown.has(day))
}
