// Days are counted from January 1, 1970, so that they're easy to compare and to lay out on a line.
import json { Json }
import time

pub type Day = time.DayNumber

// These are the first and last days that a date can name, in the years 0 and 9999.
pub const earliest: Day = -719_528
pub const forever: Day = 2_932_896

// A run of days that includes both of its ends. One with no end lasts until `forever`.
pub data Period { first: Day, last: Day = forever } where first <= last
Period is Json

pub fn Period.has(self, day: Day) -> Bool { @first <= day <= @last }

pub fn Period.overlaps(self, other: Period) -> Bool {
  claim result == any day: Day { @has(day) and other.has(day) }

  start = max(@first, other.first)
  @has(start) and other.has(start)
}
