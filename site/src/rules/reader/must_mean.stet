// What the claims about reading a line are stated in. These say the least that a line has to mean.
// They're a check on the reader, so keep the two apart, even where they look alike.
//
// They do rely on it in three ways, and a slip there could go unnoticed by the proofs:
// - Lines and names are cut into words, initials and office words as the reader cuts them.
// - `is_backward`, `ignores_comma` and `has_no_office_words` say which lines a claim leaves out.
//   The first two have claims that limit them, and addressee.tests tries all three on usual lines.
// - `business_key` says which businesses are the same.
part of addressee

// These are the line's words, without an "Attn" before them or an "MD" after.
pub fn core_words(line: Str) -> List<Text> { line_words(office.unwrap(line).core) }

// Where a comma is ignored, the last name before it isn't a name by itself.
pub spec fn has_own_name(line: Str, person: Listed, people: [Listed]) -> Bool {
  ignores_comma(line, people) returns _
    and not ignores_comma(line, people)
    and (plainly_name(core_words(line), person)
      or name_with_office_words(office.unwrap(line), core_words(line), person))
}

// What was taken off "Attention Ng" or "Al Md" may be a word of the name. So the line is also taken
// with its office words put back, out to one at either end that's theirs.
spec fn name_with_office_words(line: office.Wrapped, core: [Text], person: Listed) -> Bool {
  any start in 0..=line.before.size {
    any end in 0..=line.after.size {
      reaches_their_words(line, start, end, person.names)
        and name_once_put_back(line, core, start, end, person)
    }
  }
}

spec fn reaches_their_words(line: office.Wrapped, start: Int, end: Int, person: Names) -> Bool {
  0 <= start <= line.before.size
    and 0 <= end <= line.after.size
    and (start < line.before.size or end > 0)
    and (start == line.before.size
      or is_their_office_word(office.as_one_word(line.before[start]), person))
    and (end == 0 or is_their_office_word(office.as_one_word(line.after[end - 1]), person))
}

spec fn name_once_put_back(
  line: office.Wrapped,
  core: [Text],
  start: Int,
  end: Int,
  person: Listed,
) -> Bool {
  after = line.after.map(word => office.as_one_word(word))
  0 <= start <= line.before.size
    and 0 <= end <= line.after.size
    and plainly_name(line.before[start..] + core + after[..end], person)
}

spec fn is_their_office_word(word: Str, person: Names) -> Bool {
  (any known in office.openers + office.closers { known.lower_ascii() == word })
    and any part in [person.first, person.middle, person.last]
        + person.other_firsts
        + person.former_lasts {
          spelling.words(part) returns _ and spelling.words(part).has(word)
        }
}

// What looks like a stranger's name may be someone's backward, as "Ng Al" is, so a backward line
// also needs one after its last name. It may be someone's with an office word of theirs, too.
pub spec fn has_unlisted_name(line: Str, people: [Listed]) -> Bool {
  core_words(line) returns _
    and name_someone_unlisted(core_words(line), people)
    and is_backward(line, people) returns _
    and (not is_backward(line, people)
      or has_unlisted_after_last_name(office.unwrap(line).core, people))
    and (office.unwrap(line).is_bare()
      or (has_no_office_words(people) returns _ and has_no_office_words(people)))
}

// Wherever its last name is taken to end, the rest has an unlisted name, as "Ng, Al & Tom" does.
spec fn has_unlisted_after_last_name(text: Str, people: [Listed]) -> Bool {
  if line_words(spelling.trim_marks(text)) returns words {
    every cut in 1..words.size {
      name_someone_unlisted(words[cut..], people)
        or every person in people { not is_from_their_last_name(words[..cut], person) }
    }
  }
}

// A backward line's last name may be Parent.
pub spec fn has_parent_word(line: Str, people: [Listed]) -> Bool {
  mention_parents(core_words(line)) and not is_backward(line, people)
}

// Someone may be called Family or Household, and then that word doesn't count.
pub spec fn has_family_word(line: Str, people: [Listed]) -> Bool {
  mention_family(core_words(line), people)
}

spec fn mention_family(words: [Text], people: [Listed]) -> Bool {
  any word in words {
    word is "family" | "household" and every person in people {
      not person.middle.words.has(word)
        and every name in person.firsts + person.lasts { not name.words.has(word) }
    }
  }
}

// The name is the whole line, or has an "and" or an "or" between it and the rest.
pub spec fn is_written_in(name: Written, words: [Text]) -> Bool {
  any start in 0..words.size {
    any end in start + 1..=words.size {
      stands_apart(words, start, end) and spells(words[start..end], name)
    }
  }
}

spec fn is_joining(word: Str) -> Bool { word == "and" or word == "or" }

spec fn stands_apart(words: [Text], start: Int, end: Int) -> Bool {
  0 <= start < end <= words.size
    and (start == 0 or is_joining(words[start - 1]))
    and (end == words.size or is_joining(words[end]))
    and every at in start..end { not is_joining(words[at]) }
}

// There's one title or none, then words that aren't titles or suffixes, and then any suffix.
spec fn spells(part: [Text], name: Written) -> Bool {
  (start, end) = (name.titles.size, name.titles.size + name.words.size)
  start <= 1
    and start < end
    and part.size == (if name.suffix is none { end } else { end + 1 })
    and (start == 0 or Title.from_name(part[0]) == name.titles[0])
    and part[start..end] == name.words
    and (name.suffix is none or Suffix.from_name(part[end]) == name.suffix)
    and every at in start..end {
      Title.from_name(part[at]) is none and Suffix.from_name(part[at]) is none
    }
}

// This is a present or former last name, after any of the person's own given names. It may have a
// title or a suffix that they listed, or any if they listed none.
pub spec fn is_own_name(name: Written, person: Listed) -> Bool {
  (name.titles.is_empty()
      or person.names.titles.is_empty()
      or any title in name.titles { person.names.titles.has(title) })
    and (name.suffix is none or person.names.suffix is none or name.suffix == person.names.suffix)
    and any cut in 0..name.words.size {
      are_own_given_names(name.words[..cut], person) and is_own_last_name(name.words[cut..], person)
    }
}

spec fn is_own_last_name(words: [Text], person: Listed) -> Bool {
  any last in person.lasts { words == last.words }
}

// A first name or a nickname comes first. Any middle name will do for someone who listed none.
// Each name may be spaced in any way.
spec fn are_own_given_names(words: [Text], person: Listed) -> Bool {
  words.is_empty() or any first in person.firsts {
    first.words.size > 0
      and ((stands_for(words[0], first.words[0])
          and are_own_middle(words[1..], first.words[1..], person))
        or any cut in 1..=words.size {
          words[..cut].join("") == first.closed_up and are_own_middle(words[cut..], [], person)
        })
  }
}

// `unwritten` is the rest of a first name that has several words.
spec fn are_own_middle(words: [Text], unwritten: [Text], person: Listed) -> Bool {
  person.middle.words.is_empty()
    or words.join("") == person.middle.closed_up
    or every word in words {
      any other in unwritten + person.middle.words { stands_for(word, other) }
    }
}

spec fn stands_for(word: Str, name: Str) -> Bool {
  word == name or if spelling.initial(name) returns initial { word == initial }
}

pub spec fn plainly_name(words: [Text], person: Listed) -> Bool {
  any name: Written { is_written_in(name, words) and is_own_name(name, person) }
}

pub spec fn name_someone_unlisted(words: [Text], people: [Listed]) -> Bool {
  any name: Written {
    is_written_in(name, words) and is_unlisted(name.words, people)
  }
}

// Among Okafors with no Tom, these are such names as "Tom", "T. Okafor", "Tom Smith" and
// "Parents of Julia Okafor".
spec fn is_unlisted(words: [Text], people: [Listed]) -> Bool {
  words.size > 0 and words[0] != "the" and every person in people { is_not_theirs(words, person) }
}

spec fn is_not_theirs(words: [Text], person: Listed) -> Bool {
  words.size > 0
    and not is_to_a_group(words)
    and not has_their_first_name(words, person)
    and not are_their_initials(words[0], person)
    and not is_from_their_last_name(words, person)
}

spec fn is_to_a_group(words: [Text]) -> Bool {
  words.first() == "the"
    or words.last() is some(
      "family" | "household" | "resident" | "residents" | "occupant" | "occupants" | "occupier"
    )
}

// It may begin with the first name or its initial, or have it written out after another initial.
// The form refuses a first name with no words, so nothing is claimed of one.
spec fn has_their_first_name(words: [Text], person: Listed) -> Bool {
  words.size > 0 and any first in person.firsts {
    first.words.is_empty()
      or could_be_one(words[0], first.words[0])
      or could_be_one(words[0], first.closed_up)
      or start_by_spelling(words, first.words[0])
      or start_by_spelling(words, first.closed_up)
      or (is_an_initial(words[0])
        and any at in 1..words.size { start_by_spelling(words[at..], first.closed_up) })
  }
}

spec fn start_by_spelling(words: [Text], name: Str) -> Bool {
  any end in 1..=words.size { words[..end].join("") == name }
}

spec fn is_an_initial(word: Str) -> Bool {
  if spelling.initial(word) returns initial { word == initial }
}

spec fn could_be_one(a: Str, b: Str) -> Bool { stands_for(a, b) or stands_for(b, a) }

spec fn are_their_initials(word: Str, person: Listed) -> Bool {
  any initials in person.initials { initials.join("") == word }
}

spec fn is_from_their_last_name(words: [Text], person: Listed) -> Bool {
  any last in person.lasts { is_from_last_name(words, last) }
}

spec fn is_from_last_name(words: [Text], last: Name) -> Bool {
  any end in 1..=last.words.size {
    any start in 0..end { last.words[start..end].join("") == words.join("") }
  }
}

// More has to follow it.
spec fn starts_with_last_name(line: Str, people: [Listed]) -> Bool {
  if line_words(spelling.trim_marks(office.unwrap(line).core)) returns words {
    any cut in 1..words.size {
      any person in people { is_from_their_last_name(words[..cut], person) }
    }
  }
}

pub spec fn names_their_business(line: Str, person: Names) -> Bool {
  any name in person.businesses {
    if business_key(name) returns own {
      if office.forms(line) returns forms {
        any form in forms {
          if business_key(form) returns written { own == written }
        }
      }
    }
  }
}

pub spec fn mention_parents(words: [Text]) -> Bool {
  any word in words { word is "parent" | "parents" | "guardian" | "guardians" }
}
