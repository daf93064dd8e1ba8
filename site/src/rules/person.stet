import json { Json }
import ./itinerary { Itinerary }
import ./spelling

pub type PersonId = distinct Int

// Senders mix up the titles within a group, so those are read as one title.
pub type TitleGroup = man | woman | neutral | doctor | clergy

pub table Title | label: Str | group: TitleGroup {
  mr            | "Mr."      | :man
  ms            | "Ms."      | :woman
  mrs           | "Mrs."     | :woman
  miss          | "Miss"     | :woman
  mx            | "Mx."      | :neutral
  dr            | "Dr."      | :doctor
  prof          | "Prof."    | :doctor
  rev           | "Rev."     | :clergy
}

pub fn Title.is_gendered(self) -> Bool { @group is :man | :woman }

pub table Suffix | label: Str {
  sr             | "Sr."
  jr             | "Jr."
  ii             | "II"
  iii            | "III"
  iv             | "IV"
}

// In characters. Reading a line takes far longer as a name grows.
pub const longest_name = 100

// Everything that a sender might call one person.
pub data Names {
  first: Text,
  middle: Text = "",
  last: Text,
  suffix: Suffix? = none,
  titles: List<Title> = [],
  other_firsts: List<Text> = [],
  former_lasts: List<Text> = [],
  businesses: List<Text> = [],
}

pub fn Names.firsts(self) -> List<Text> { [@first] + @other_firsts }
pub fn Names.lasts(self) -> List<Text> { [@last] + @former_lasts }

// A business isn't part of a person's name.
pub fn Names.all_parts(self) -> List<Text> { @firsts() + [@middle] + @lasts() }

// Returns a name of any kind that's over the limit.
pub fn Names.too_long(self) -> Text? {
  claim never panics
  claim terminates

  names = @firsts() + [@middle] + @lasts() + @businesses
  names.first_where(name => name.char_count() > longest_name)
}

pub fn Names.full(self) -> Text {
  parts: List<Text> = [@first, @middle, @last, @suffix?.label else ""]
  parts.filter(part => not part.is_empty()).join(" ")
}

// Two full names with the same key read the same, whichever field each word was typed in.
pub fn Names.key(self) -> Text { spelling.key(@full()) }

pub data Person {
  key id: PersonId,
  names: Names,
  is_child: Bool = false,
  itinerary: Itinerary = Itinerary(),
}

Person is Json

pub fn Person.is_leaving(self) -> Bool { not @itinerary.moves.is_empty() }
