part of addressee

// A later ", Jr." may have changed its suffix.
spec fn is_among(name: Written, names: [Written]) -> Bool {
  any found in names { found.titles == name.titles and found.words == name.words }
}

spec fn has_suffix_from(name: Written, words: [Text]) -> Bool {
  name.suffix is none or any word in words { Suffix.from_name(word) == name.suffix }
}

spec fn is_from(part: [Text], words: [Text]) -> Bool {
  every word in part { words.has(word) }
}

spec fn has_owners(ids: [PersonId], name: Written, people: [Person]) -> Bool {
  every person in people { not is_own_name(name, person.names) or ids.has(person.id) }
}
