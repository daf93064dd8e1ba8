// Phrases that several views share.
import locale
import time { Date }
import ../rules/days { Day, Period }
import ../rules/envelope { Envelope, Outcome }

pub fn date(day: Day) -> Text { locale.date(Date.from_day_number(day)) }

pub fn dates(period: Period) -> Text {
  match (period.first == days.earliest, period.last == days.forever) {
    (true, true) => "On every date"
    (true, false) => "Through {date(period.last)}"
    (false, true) => "From {date(period.first)}"
    (false, false) => "{date(period.first)} through {date(period.last)}"
  }
}

// Says who an envelope could be for.
pub fn meaning(letter: Envelope) -> Text {
  var who = letter.people.map(person => {
    "{person.names.full()} ({if person.is_leaving() { "leaving" } else { "staying" }})"
  })

  if who.is_empty() { return "It doesn't fit anyone on the form." }
  if letter.has_stranger { who.push("someone who isn't listed") }
  if who is [only] { return "It fits only {only}." }
  "It could be for {locale.list(who, :disjunction)}."
}

pub fn outcome(given: Outcome) -> Text {
  match given {
    :stays => "Stays at the old address"
    :forwarded(address) => "Forwarded to {address.line()}"
    :unsettled => "Not forwarded until you choose"
  }
}
