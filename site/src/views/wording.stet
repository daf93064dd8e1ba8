// Phrases that several views share.
import locale
import time { Date }
import ../rules/days { Day, Period }

pub fn date(day: Day) -> Text { locale.date(Date.from_day_number(day)) }

pub fn dates(period: Period) -> Text {
  match (period.first == days.earliest, period.last == days.forever) {
    (true, true) => "On every date"
    (true, false) => "Through {date(period.last)}"
    (false, true) => "From {date(period.first)}"
    (false, false) => "{date(period.first)} through {date(period.last)}"
  }
}
