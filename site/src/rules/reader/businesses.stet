// Says when a line is a listed business's name, or has one in it.
part of addressee

const company_words: List<Text> = [
  "the", "inc", "incorporated", "llc", "llp", "ltd", "limited", "co", "company", "corp",
  "corporation",
]

// "The Acme Co.", "Acme, Inc." and "Acme L.L.C." are one business.
pub fn business_key(name: Str) -> Text {
  spaced = " {spelling.key(name.replace(" + ", " & "))} "
  words = spelling.words(spaced.replace(" l l c ", " llc ").replace(" l l p ", " llp "))
  words.filter(word => not company_words.has(word)).join("")
}

fn Line.is_business_of(self, person: Names) -> Bool {
  person.businesses.any(name => @business_keys.has(business_key(name)))
}

fn Line.is_a_business(self, people: [Listed]) -> Bool {
  people.any(person => @is_business_of(person.names))
}

// Returns those whose business is part of the line, as in "Al Ng c/o Acme".
fn owners_within(line: Str, people: [Listed]) -> List<PersonId> {
  keys = runs_of(spelling.words(line)).map(run => business_key(run.join(" ")))
  people
    .filter(it => it.names.businesses.any(name => keys.has(business_key(name))))
    .map(it => it.id)
}
