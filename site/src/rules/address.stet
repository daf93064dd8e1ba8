import json { Json }
import unicode
import ./spelling

// `town` is the whole last line, with the state and the postal code.
pub data Address { street: Text = "", town: Text = "" }
Address is Json

pub fn Address.is_complete(self) -> Bool {
  spelling.has_words(@street) and spelling.has_words(@town)
}

pub fn Address.line(self) -> Text { "{@street}, {@town}" }

// Two addresses with the same key are the same place.
pub fn Address.key(self) -> Text { spelling.key(@line()) }

test "an address is the same place however it's punctuated, but not with another number" {
  flat = Address { street: "1-23 Quay St.", town: "Bath, ME" }
  expect flat.key() == Address { street: "1/23 quay st", town: "BATH ME" }.key()
  expect flat.key() != Address { ..flat, street: "12-3 Quay St." }.key()
}

test "the same street in another town is another place" {
  main = Address { street: "1 Main St.", town: "Bath, ME" }
  expect main.key() != Address { ..main, town: "Keene, NH" }.key()
}

test "any kind of number makes it another place" {
  plain = Address { street: "8 Harbor Row", town: "Bath" }
  for code in 0..0x3000 {
    c = Char.of(code) else continue
    if unicode.category(c) is :decimal_number | :letter_number | :other_number {
      expect Address { ..plain, street: "8{c} Harbor Row" }.key() != plain.key()
    }
  }
}
