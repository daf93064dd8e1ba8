// A leaver's rule, which lets the sorter forward spellings of their name that nobody tried. It's
// made by trying each spelling that it could cover, and leaving out what isn't theirs alone.
import unicode
import ./addressee { Listed, Name, business_key, line_words, listing }
import ./office
import ./person { Person, Suffix, Title }
import ./spelling { dotted_initial }

part telling_initials
part trial

const alphabet: List<Text> = "abcdefghijklmnopqrstuvwxyz".char_list().map(letter => "{letter}")

// `needs_suffix` says that only their suffix tells this name from someone else's.
pub data Pair { first: Text, last: Text, needs_suffix: Bool = false }

// With no pairs it covers nothing, and the leaver is said to have no rule. If they listed no middle
// name, `left_out_middles` has the initials that `takes_any_initial` doesn't take.
pub data Rule {
  leaver: Person,
  pairs: List<Pair> = [],
  titles: List<Title> = [],
  middles: List<Text> = [],
  takes_any_initial: Bool = false,
  left_out_pairs: List<Pair> = [],
  left_out_middles: List<Text> = [],
}

pub fn for_leavers(people: [Person]) -> List<Rule> {
  people.filter(person => person.is_leaving()).map(leaver => Rule(leaver, people))
}

pub fn Rule.new(leaver: Person, people: [Person]) -> Rule {
  trial = Trial(leaver, people)
  var rule = Rule { leaver }
  for first in each_once(leaver.names.firsts()) {
    for last in each_once(leaver.names.lasts()) {
      (plain, with_suffix) = (Pair { first, last }, Pair { first, last, needs_suffix: true })
      if trial.passes([plain], [], "") {
        rule.pairs.push(plain)
      } else if leaver.names.suffix is not none and trial.passes([with_suffix], [], "") {
        rule.pairs.push(with_suffix)
      } else {
        rule.left_out_pairs.push(plain)
      }
    }
  }

  if rule.pairs.is_empty() { return rule }

  rule.titles = Title.all.filter(title => trial.passes(rule.pairs, [title], ""))
  own = middle_names(leaver.names.middle)
  rule.middles = own.filter(middle => trial.passes(rule.pairs, rule.titles, middle))
  rule.left_out_middles = own.filter(middle => not rule.middles.has(middle))
  if not own.is_empty() { return rule }

  // Most initials read alike under any title, so one of those stands for them all.
  telling = telling_initials(rule.pairs, leaver, people)
  ordinary = alphabet.first_where(initial => not telling.has(initial))
  rule.takes_any_initial = ordinary is some(initial) and trial.passes(rule.pairs, [], initial)
  if rule.takes_any_initial {
    refused = telling.filter(initial => not trial.passes(rule.pairs, rule.titles, initial))
    rule.left_out_middles = refused.map(initial => unicode.upper(dotted_initial(initial)))
  }

  rule
}

fn each_once(names: [Text]) -> List<Text> {
  var by_words = Map<List<Text>, Text>()
  for name in names { _ = by_words.get_or_insert(line_words(name), name) }
  by_words.values()
}

// Returns the middle name, and then its initials.
fn middle_names(middle: Str) -> List<Text> {
  if not spelling.has_words(middle) { return [] }

  initials = spelling.words(middle).map(word => unicode.upper(dotted_initial(word)))
  each_once(["{middle}", initials.join(" ")])
}

// Does what the printed rule tells a sorter to, and knows nothing of the rest of the household.
pub fn Rule.covers(self, line: Str) -> Bool {
  claim not result or not @pairs.is_empty()

  office.forms(line).any(form => {
    words = line_words(spelling.trim_marks(form))
    comma = addressee.first_comma(form)
    has_suffix = @leaver.names.suffix is some(own) and words.last() == own.name
    @pairs.any(pair => {
      (has_suffix and @covers_name(words[..words.size - 1], comma, pair))
        or (not pair.needs_suffix and @covers_name(words, comma, pair))
    })
  })
}

fn Rule.covers_name(self, words: [Text], comma: Int?, pair: Pair) -> Bool {
  (first, last) = (line_words(pair.first), line_words(pair.last))
  if words.size <= last.size { return false }
  if words.ends_with(last) and @covers_given(words[..words.size - last.size], first) { return true }

  start = if comma == last.size { last.size + 1 } else { last.size }
  words.starts_with(last) and @covers_given(words[start..], first)
}

fn Rule.covers_given(self, words: [Text], first: [Text]) -> Bool {
  has_title = @titles.any(title => words.first() == title.name)
  starts: List<Int> = if has_title { [0, 1] } else { [0] }
  starts.any(at => words[at..].starts_with(first) and @covers_middle(words[at + first.size..]))
}

fn Rule.covers_middle(self, words: [Text]) -> Bool {
  if words.is_empty() or @middles.any(middle => line_words(middle) == words) { return true }

  [only] = words else return false
  @takes_any_initial
    and is_initial(only)
    and not @left_out_middles.any(middle => line_words(middle) == words)
}

fn is_initial(word: Str) -> Bool {
  word == spelling.initial(word) and word.char_list().any(c => unicode.is_letter(c))
}
