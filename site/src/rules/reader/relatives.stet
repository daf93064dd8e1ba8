// The form doesn't say who is married or related, so a line to a family or to someone's parents may
// be for any adult. So may a line to a Mr. and a Mrs., unless two adults fit it as that couple.
part of addressee

const family_words: List<Text> = ["family", "household"]
const resident_words: List<Text> = ["resident", "residents", "occupant", "occupants", "occupier"]
const parent_words: List<Text> = ["parent", "parents", "guardian", "guardians"]

// `orders` has the line with its titles in their usual places. Parents count only where the line
// has a stranger, since a made-up line or a listed business is just a name.
fn Line.is_to_any_adult(
  self,
  turns: [Turn],
  orders: [Line],
  reading: Reading,
  has_stranger: Bool,
  people: [Listed],
) -> Bool {
  if reading.named.is_empty() { return false }

  @is_to_family(people)
    or orders.any(order => order.lacks_its_couple(reading, people))
    or (has_stranger and @is_to_parents(turns, people))
}

fn Line.is_to_family(self, people: [Listed]) -> Bool {
  claim result or not mention_family(@words, people) or @is_a_business(people)

  // A listed business accounts for its own words, unless it's called just "The Ng Family".
  if @is_a_business(people) { is_a_group(@words, people) } else { speaks_of_family(@words, people) }
}

// In a backward line, Parent is the last name. So it only counts if that line may also have names
// in the order written.
fn Line.is_to_parents(self, turns: [Turn], people: [Listed]) -> Bool {
  claim if turns.is_empty() and mention_parents(@words) and name_someone_unlisted(@words, people) {
    result
  }

  speaks_of_parents(@words_as_written(turns), people)
    and (turns.is_empty() or may_have_names_in_order(turns, people))
}

// Says whether it's to a Mr. and a Mrs., and no two of the adults whom it names are that couple.
fn Line.lacks_its_couple(self, reading: Reading, people: [Listed]) -> Bool {
  groups = @words.filter_map(word => Title.from_name(word)?.group)
  if not groups.has(:man) or not groups.has(:woman) { return false }

  adults = people.filter(person => not person.is_child and reading.has_name_of(person.id))
  orders = [copy @words] + @fitting_turns(people).map(turn => turn.words())
  not orders.any(words => has_couple(words, adults))
}

fn is_a_group(words: [Text], people: [Listed]) -> Bool {
  people.any(person => group_includes(words, person))
}

// Someone may be called Family. A plural may stand among other words, as in "To the Ngs".
fn speaks_of_family(words: [Text], people: [Listed]) -> Bool {
  words.any(word => family_words.has(word) and not is_in_a_name(word, people))
    or Grammar {}.names(words).any(name => is_a_group(name.words, people))
    or (words.has("the") and words.any(word => is_a_group(["the", word], people)))
}

// The couple may stand among other words too.
fn has_couple(words: [Text], adults: [Listed]) -> Bool {
  any start in 0..words.size {
    Title.from_name(words[start]) is not none
      and any end in start + 2..=min(start + most_words_searched, words.size) {
        starts_with_couple(Grammar {}.names(words[start..end]), adults)
      }
  }
}

// The first two names of "Ms. Bo Li & Mr. & Mrs. Ng" aren't a couple, since its Mr. is taken.
fn starts_with_couple(names: [Written], adults: [Listed]) -> Bool {
  [one, other, ..] = names else return false
  if other.words.is_empty() and not one.words.is_empty() { return false }

  [(0, 1), (1, 0)].any(((his, hers)) => {
    wives = titled(:mrs, names, hers, adults)
    titled(:mr, names, his, adults).any(husband => wives.any(wife => wife != husband))
  })
}

// Returns those whom one of the names could mean by this title, unless it may be a stranger's.
fn titled(title: Title, names: [Written], at: Int, people: [Listed]) -> List<PersonId> {
  if not names[at].titles.any(it => it.group == title.group) { return [] }

  one = read_one_name(names, at, people)
  if one.has_stranger { return [] }
  people
    .filter(it => one.has_name_of(it.id) and title_fits(title, it.names.titles))
    .map(it => it.id)
}

// A line that's just listed names doesn't, since someone may be called Parent. Even so, the one in
// "Al Ng or Parent" may be Al's.
fn speaks_of_parents(words: [Text], people: [Listed]) -> Bool {
  claim if mention_parents(words) and name_someone_unlisted(words, people) { result }

  words.any(word => parent_words.has(word)) and any at, name in Grammar {}.names(words) {
    stands_alone = name.titles.is_empty() and name.words is [only] and parent_words.has(only)
    (at > 0 and stands_alone) or not name.is_known(people)
  }
}
