// People as a line is compared with them. Their names are cut into words once, since reading one
// line compares each name hundreds of times, and making a rule reads hundreds of lines.
part of addressee

// A first name, a nickname, a middle name or a last name.
type Name { words: List<Text>, closed_up: Text }
  claim @closed_up == @words.join("")

fn Name.new(words: [Text]) -> Name { Name { words, closed_up: words.join("") } }

// `lasts` has the present last name, and then the former ones.
pub type Listed {
  id: PersonId,
  is_child: Bool,
  names: Names,
  firsts: List<Name>,
  middle: Name,
  lasts: List<Name>,
  initials: List<List<Text>>,
}

pub fn Listed.new(person: Person) -> Listed {
  names = person.names
  firsts = names.firsts().map(first => Name(spelling.words(first)))
  middle = Name(spelling.words(names.middle))
  Listed {
    id: person.id,
    is_child: person.is_child,
    names,
    firsts,
    middle,
    lasts: names.lasts().map(last => Name(spelling.words(last))),
    initials: firsts.flat_map(first => initials_of(first, middle)),
  }
}

fn listing(people: [Person]) -> List<Listed> { people.map(person => Listed(person)) }

// Mary-Jo Anne may be M. J. A. or M. A.
fn initials_of(first: Name, middle: Name) -> List<List<Text>> {
  spellings: List<List<Text>> = [first.words + middle.words, [first.closed_up] + middle.words]
  spellings.map(words => words.map(word => spelling.initial(word)))
}

fn Listed.given_words(self) -> List<Text> { @firsts.flat_map(first => first.words) + @middle.words }
fn Listed.last_words(self) -> List<Text> { @lasts.flat_map(last => last.words) }
