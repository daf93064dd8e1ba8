// Short ways for tests to write dates, addresses and people.
import time
import ./address { Address }
import ./days { Day, Period }
import ./itinerary { Move }

pub const harbor = Address { street: "8 Harbor Row", town: "Portland, ME 04101" }
pub const college = Address { street: "Box 212, Elm Hall", town: "Amherst, MA 01002" }

pub fn day(date: Str) -> Day {
  (time.Date.parse(date) else panic("not a date")).day_number()
}

pub fn move(address: Address, first: Str, last: Str = "9999-12-31") -> Move {
  Move { address, period: Period { first: day(first), last: day(last) } }
}
