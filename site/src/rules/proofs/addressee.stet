part of addressee

spec fn has_owners(ids: [PersonId], name: Written, people: [Listed]) -> Bool {
  every person in people { not is_own_name(name, person) or ids.has(person.id) }
}

proof fn office_words_are_found(person: Names) {
  claim if office.words_in(person) returns found {
    every word: Text {
      if is_their_office_word(word, person) {
        any known in found { known.lower_ascii() == word }
      }
    }
  }
}
