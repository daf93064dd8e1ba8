// A line, cut into the words that each step of reading starts from.
part of addressee

// A line as it's being read. `comma` is where its first comma is among its words, and
// `business_keys` has those of its forms with office words too.
data Line {
  text: Text,
  words: List<Text>,
  comma: Int?,
  business_keys: List<Text>,
  may_hold_business: Bool = true,
}

// Its office words are taken off.
fn Line.new(line: Str) -> Line {
  claim result.text == office.unwrap(line).core and result.words == core_words(line)
  claim result.comma == first_comma(result.text)
  claim result.business_keys.has(business_key(line))
  claim every key in result.business_keys {
    any form in office.forms(line) { business_key(form) == key }
  }

  text = office.unwrap(line).core
  Line {
    text,
    words: line_words(text),
    comma: first_comma(text),
    business_keys: office.forms(line).map(it => business_key(it)),
  }
}

// Someone may be called Or, Ii or Rev, and Orli may be written "Or Li". Returns any such words that
// the line has.
fn Line.name_words(self, people: [Listed]) -> List<Text> {
  @words.filter(word => {
    Grammar {}.is_reserved(word)
      and (is_in_a_name(word, people) or people.any(it => it.given_parts_in(@words).has(word)))
      and spelling.words(@text).has(word)
  })
}
