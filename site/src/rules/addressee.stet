// Reads the first line of an envelope, and says who it could mean. A detail that the envelope or
// the form leaves out never rules anyone out, since a needless question costs less than a lost
// letter.
import ./office
import ./person { Names, Person, PersonId, Suffix, Title }
import ./spelling

part backward
part listed
part misplaced
part must_mean
part relatives
part splitting
part proofs/addressee

const company_words: List<Text> = [
  "the", "inc", "incorporated", "llc", "llp", "ltd", "limited", "co", "company", "corp",
  "corporation",
]

const resident_words: List<Text> = ["resident", "residents", "occupant", "occupants", "occupier"]
const parent_words: List<Text> = ["parent", "parents", "guardian", "guardians"]

// Two names have no more words than this, and trying each part of a longer line would be slow.
const longest_pair = 20

// `has_stranger` says that one of its names may be that of someone who isn't listed.
pub type Addressee {
  named: List<PersonId> = [],
  pub readonly has_stranger: Bool = false,
  has_parent_word: Bool = false,
  has_relatives: Bool = false,
  business_keys: List<Text> = [],
}

// A line as it's being read. `comma` is where its first comma is among its words, and
// `business_keys` has those of its forms with office words too.
data Line {
  text: Text,
  words: List<Text>,
  comma: Int?,
  business_keys: List<Text>,
  may_hold_business: Bool = true,
}

// Its office words are taken off.
fn Line.new(line: Str) -> Line {
  claim result.text == office.unwrap(line).core and result.words == core_words(line)
  claim result.comma == first_comma(result.text)
  claim result.business_keys.has(business_key(line))
  claim every key in result.business_keys {
    any form in office.forms(line) { business_key(form) == key }
  }

  text = office.unwrap(line).core
  Line {
    text,
    words: line_words(text),
    comma: first_comma(text),
    business_keys: office.forms(line).map(it => business_key(it)),
  }
}

// Someone may be called Or, Ii or Rev, and Orli may be written "Or Li". Returns any such words that
// the line has.
fn Line.name_words(self, people: [Listed]) -> List<Text> {
  @words.filter(word => {
    Grammar {}.is_reserved(word)
      and (is_in_a_name(word, people) or people.any(it => it.given_parts_in(@words).has(word)))
      and spelling.words(@text).has(word)
  })
}

pub fn Addressee.new(line: Str, people: [Person]) -> Addressee {
  claim every person in people {
    if has_own_name(line, Listed(person), listing(people)) { result.has_name_of(person.id) }
  }

  claim every person in people {
    if result.is_business_of(person.names) returns is_theirs {
      is_theirs or not person.names.businesses.has(line)
    }
  }

  claim every person in people {
    if result.is_business_of(person.names) returns true { names_their_business(line, person.names) }
  }

  claim if has_unlisted_name(line, listing(people)) { result.has_stranger }
  claim if has_unlisted_name(line, listing(people)) and has_parent_word(line, listing(people)) {
    result.has_parent_word
  }

  claim if has_family_word(line, listing(people)) {
    result.has_relatives or any person in people { names_their_business(line, person.names) }
  }

  (core, listed) = (Line(line), listing(people))
  var reading = read_as_written(line, core, listed)
  reading.widen(core, listed)
  reading
}

// Reads the line with its titles and suffixes where they stand.
fn read_as_written(line: Str, core: Line, people: [Listed]) -> Addressee {
  proved require core == Line(line)
  claim result.business_keys == core.business_keys
  claim every person in people {
    if has_own_name(line, person, people) { result.has_name_of(person.id) }
  }

  claim if has_unlisted_name(line, people) { result.has_stranger }
  claim if has_unlisted_name(line, people) and has_parent_word(line, people) {
    result.has_parent_word
  }

  wrapped = office.unwrap(line)
  prove every person in people {
    if name_with_office_words(wrapped, core.words, person) {
      not wrapped.is_bare() and if has_no_office_words(people) returns has_none { not has_none }
    }
  } by {
    office_words_are_found(person.names)
  }

  var reading = read_either_way(core, people)
  if not wrapped.is_bare() and not has_no_office_words(people) {
    again = read_with_office_words(wrapped, core, reading.has_stranger, people)
    reading.named += again.named
    reading.has_stranger = again.has_stranger
  }

  reading
}

// Adds whoever the line would mean in its usual order, and notes whether it's to their relatives.
fn Addressee.widen(edit self, line: Line, people: [Listed]) {
  claim every id in old @named { @named.has(id) }
  claim @has_stranger or not old @has_stranger
  claim @has_parent_word == old @has_parent_word and @business_keys == old @business_keys
  claim if mention_family(line.words, people) {
    @has_relatives or any person in people { @is_business_of(person.names) }
  }

  reordered = line.read_in_usual_order(people)
  @named += reordered.flat_map(it => it.1.named)
  if reordered.any(it => it.1.has_stranger) { @has_stranger = true }

  orders: List<Line> = if reordered.is_empty() { [line] } else { reordered.map(it => it.0) }
  @has_relatives =
    line.is_to_family(self, people) or orders.any(it => it.lacks_its_couple(self, people))
}

fn has_no_office_words(people: [Listed]) -> Bool {
  people.all(person => office.words_in(person.names).is_empty())
}

// Someone may be called Attention or Md, so their name is looked for with that word put back.
fn read_with_office_words(
  wrapped: office.Wrapped,
  core: Line,
  had_stranger: Bool,
  people: [Listed],
) -> Addressee {
  claim every person in people {
    if core.ignores_comma(people) returns false
        and name_with_office_words(wrapped, core.words, person) {
      result.has_name_of(person.id)
    }
  }

  written = core.words_as_written(core.fitting_turns(people))
  closers = wrapped.after.map(word => office.closed_up(word))
  prove if core.ignores_comma(people) returns false { written == core.words }

  var reading = Addressee { has_stranger: had_stranger }
  for done, person in people {
    invariant every one in people[..done] {
      reading.has_name_of(one.id) or not name_with_office_words(wrapped, written, one)
    }

    reaches = reaches_for(person.names, wrapped)
    spec earlier = reading.named
    for at, reach in reaches {
      invariant every id in earlier { reading.named.has(id) }
      invariant every tried in reaches[..at] {
        reading.has_name_of(person.id)
          or not name_once_put_back(wrapped, written, tried.0, tried.1, person)
      }

      // It's only searched, or read backward, if that one word may be what the line was missing.
      words = wrapped.before[reach.0..] + written + closers[..reach.1]
      again = if had_stranger and words.size == written.size + 1 {
        read_either_way(Line { ..copy core, text: words.join(" "), words, comma: none }, people)
      } else {
        read_line(words, Grammar {}, people)
      }

      if not again.has_name_of(person.id) { continue }
      reading.named.push(person.id)
      if not again.has_stranger {
        reading.named += again.named
        reading.has_stranger = false
      }
    }
  }

  reading
}

// Returns the ways to put back office words that may complete this person's name.
fn reaches_for(person: Names, wrapped: office.Wrapped) -> List<(Int, Int)> {
  claim every start in 0..=wrapped.before.size {
    every end in 0..=wrapped.after.size {
      result.has((start, end)) or not reaches_their_words(wrapped, start, end, person)
    }
  }

  proof office_words_are_found(person)
  wrapped.reaches(office.words_in(person))
}

// Reads the line with each last name after its given names.
fn read_forward(line: Line, people: [Listed]) -> Addressee {
  claim result.business_keys == line.business_keys
  claim every person in people {
    if plainly_name(line.words, person) { result.has_name_of(person.id) }
  }

  claim if name_someone_unlisted(line.words, people) { result.has_stranger }
  claim if name_someone_unlisted(line.words, people) and mention_parents(line.words) {
    result.has_parent_word
  }

  var reading = read_as_listed(line, people)
  words = line.words
  closed_up = words.join("")
  if people.all(person => double_names(person, closed_up).is_empty()) { return reading }

  // "A. Ng-Li" is read again as if that were one more name of the Ng who was once Li. The first
  // reading is kept, since it may find other people in a name that it doesn't know.
  doubled = people.map(it => Listed { ..it, lasts: it.lasts + double_names(it, closed_up) })
  again = read_as_listed(line, doubled)
  reading.named += again.named

  // With no given name, "Ng-Li" may still be someone else's.
  if not again.has_stranger and all_start_as_listed(words, people) { reading.has_stranger = false }
  reading
}

// Joins their present last name to each former one, both ways round, if the line has a word of each
// side by side. The present one may be just an initial.
fn double_names(person: Listed, closed_up_line: Str) -> List<Name> {
  last = person.lasts[0].words
  written = person.lasts[1..].filter(former => {
    last.any(own => {
      former.words.any(was => {
        pairs = ["{own}{was}", "{was}{own}", "{spelling.initial(own)}{was}"]
        pairs.any(pair => closed_up_line.contains(pair))
      })
    })
  })

  written.flat_map(former => [Name(copy last + former.words), Name(former.words + copy last)])
}

// Says whether each of a line's names is known, or at least starts with someone's first name.
fn all_start_as_listed(words: [Text], people: [Listed]) -> Bool {
  claim if name_someone_unlisted(words, people) { not result }

  Grammar {}.names(words).all(name => {
    name.is_known(people)
      or people.any(
        it => are_only_given_names(name.words[..1], it) or it.first_name_is_split(name.words)
      )
  })
}

// Reads the line with just the names that these people have.
fn read_as_listed(line: Line, people: [Listed]) -> Addressee {
  words = line.words
  var reading = read_line(words, Grammar {}, people)
  reading.business_keys = line.business_keys

  // It's read again if a word that looks like a title, a suffix or a joining word may be a name.
  name_words = line.name_words(people)
  if not name_words.is_empty() {
    reading.named += read_line(words, Grammar { name_words }, people).named
  }

  // A listed business accounts for all of its own words, whoever they mention.
  owners = people.filter(person => reading.is_business_of(person.names))
  if reading.has_stranger and owners.is_empty() {
    unknown = Grammar {}.names(words).filter(name => not name.is_known(people))
    reading.named += unknown.flat_map(name => name.bearers_within(people))
    reading.named += unknown.flat_map(name => line.bearers_backward(name, people))
    if line.may_hold_business { reading.named += owners_within(line.text, people) }
    reading.named += couples_within(words, Grammar {}, people)
    if not name_words.is_empty() {
      reading.named += couples_within(words, Grammar { name_words }, people)
    }
  }

  if speaks_of_parents(words, people) {
    reading.has_parent_word = true
    reading.has_stranger = true
  }

  reading
}

// A line that's just listed names doesn't, since someone may be called Parent. Even so, the one in
// "Al Ng or Parent" may be Al's.
fn speaks_of_parents(words: [Text], people: [Listed]) -> Bool {
  claim if mention_parents(words) and name_someone_unlisted(words, people) { result }

  words.any(word => parent_words.has(word)) and any at, name in Grammar {}.names(words) {
    stands_alone = name.titles.is_empty() and name.words is [only] and parent_words.has(only)
    (at > 0 and stands_alone) or not name.is_known(people)
  }
}

// Returns those whose business is part of the line, as in "Al Ng c/o Acme".
fn owners_within(line: Str, people: [Listed]) -> List<PersonId> {
  keys = runs_of(spelling.words(line)).map(run => business_key(run.join(" ")))
  people
    .filter(it => it.names.businesses.any(name => keys.has(business_key(name))))
    .map(it => it.id)
}

// Returns those whose name is part of this one, as in "To A. Ng RN". A last name by itself
// doesn't count, or "Tom Ng" would mean every Ng.
fn Written.bearers_within(self, people: [Listed]) -> List<PersonId> {
  runs_of(@words).flat_map(run => {
    var part = Grammar {}.read_name(run)
    if @words.starts_with(run) { part.titles += @titles }
    is_last_name = people.any(person => last_name_fits(part.words, person))
    if is_last_name and part.titles.is_empty() { [] } else { part.bearers([], people) }
  })
}

// A couple share their words, so "To Mr. & Mrs. Ng RN" is read again without those at its ends.
// Only a name that isn't known is cut, and never from its title or down to a bare last name.
fn couples_within(words: [Text], grammar: Grammar, people: [Listed]) -> List<PersonId> {
  are_known = grammar.names(words).map(name => name.is_known(people))
  var starts: List<Int> = [0], ends: List<Int> = [words.size]
  for cut in max(1, words.size - longest_pair)..words.size {
    if grammar.joins(words[cut - 1]) or grammar.joins(words[cut]) { continue }
    if are_known[grammar.names(words[..cut]).size - 1] { continue }
    if grammar.title(words[cut - 1]) is none { starts.push(cut) }
    if ends_last_name(words, cut, people) { ends.push(cut) }
  }

  var found = List<PersonId>()
  for start in starts {
    for end in ends.filter(end => start < end <= start + longest_pair) {
      kept = grammar.names(words[start..end])

      // One name with no title means just its bearers, whom `bearers_within` finds.
      if kept is [only] and only.titles.is_empty() { continue }
      if start > 0 and kept[0].is_bare(people) { continue }
      if end < words.size and kept[kept.size - 1].is_bare(people) { continue }
      found += read_line(words[start..end], grammar, people).named
    }
  }

  found
}

fn ends_last_name(words: [Text], at: Int, people: [Listed]) -> Bool {
  has_no_given_name(words[at - 1..at], people) and not has_no_given_name(words[at..at + 1], people)
}

fn runs_of(words: [Text]) -> List<List<Text>> {
  if words.size > longest_pair { return [] }

  var runs = List<List<Text>>()
  for end in 1..=words.size {
    for start in 0..end { runs.push(words[start..end]) }
  }

  runs
}

fn is_in_a_name(word: Str, people: [Listed]) -> Bool {
  people.any(person => person.given_words().has(word) or person.last_words().has(word))
}

fn read_line(words: [Text], grammar: Grammar, people: [Listed]) -> Addressee {
  claim every person in people {
    if grammar.name_words.is_empty() and plainly_name(words, person) {
      result.has_name_of(person.id)
    }
  }

  claim if grammar.name_words.is_empty() and name_someone_unlisted(words, people) {
    result.has_stranger
  }

  names = grammar.names(words)
  var reading = Addressee {}, candidates = List<Set<PersonId>>()
  for at in 0..names.size {
    invariant every done in 0..at {
      reading.has_stranger or not is_unlisted(names[done].words, people)
    }

    one = read_one(names, at, people)
    reading.named += one.named
    if one.has_stranger { reading.has_stranger = true }

    // A bare last name may be the same person's, as in "Al Li/Ng".
    if not names[at].is_bare(people) { candidates.push(Set.of(one.named)) }
  }

  if are_too_few(candidates) { reading.has_stranger = true }
  if names.size > 1 {
    reading.named += run_on(grammar.read_names(grammar.split_joint(words)), people)
  }

  prove every name in names { has_owners(reading.named, name, people) }

  reading
}

// Each name needs a person of its own, so "J. & J. Ng" needs two Js. This looks for more names than
// people among those who fit any one name.
fn are_too_few(candidates: [Set<PersonId>]) -> Bool {
  candidates.any(group => {
    candidates.count(other => other.keys().all(id => group.has(id))) > group.size
  })
}

fn read_one(names: [Written], at: Int, people: [Listed]) -> Addressee {
  require 0 <= at < names.size
  claim has_owners(result.named, names[at], people)
  claim if is_unlisted(names[at].words, people) { result.has_stranger }

  // In "Al & Bo Ng", Al's last name is at the end of a later name.
  name = names[at]
  borrowed = names[at + 1..].flat_map(later => later.endings())
  last_names = borrowed.filter(ending => ending.size == 1 or has_no_given_name(ending, people))
  husbands = name.husbands(last_names, people)
  shared_with = if at > 0 { name.shared_with(names[at - 1], people) } else { [] }

  either = Written { ..name, titles: name.titles + shared_with }
  var bearers = either.bearers(last_names, people) + husbands
  if bearers.is_empty() and not shared_with.is_empty() {
    bearers = name.bearers(last_names, people)
  }

  var reading = Addressee {}
  reading.add_name(bearers)
  if not name.is_known(people) { reading.has_stranger = true }
  if not husbands.is_empty() or not shared_with.is_empty() {
    reading.add_name(name.spouses(last_names, people))
  }

  reading.named += name.side_by_side(people)
  if at > 0 and bearers.is_empty() { reading.named += name.bearers_after(names[..at], people) }
  reading
}

// Each part is also read whole, and run on into the last. As "Al Bo Ng", "Al & Bo Ng" could mean
// Bo, though that doesn't show that Al is listed.
fn run_on(whole: [Written], people: [Listed]) -> List<PersonId> {
  endings = whole[whole.size - 1].endings()
  var found = List<PersonId>()
  for at, name in whole {
    found += name.bearers(if at + 1 < whole.size { endings } else { [] }, people)
  }

  found
}

fn Addressee.add_name(edit self, bearers: [PersonId]) {
  @named.extend(bearers)
  if bearers.is_empty() { @has_stranger = true }
}

// "The Acme Co.", "Acme, Inc." and "Acme L.L.C." are one business.
pub fn business_key(name: Str) -> Text {
  spaced = " {spelling.key(name.replace(" + ", " & "))} "
  words = spelling.words(spaced.replace(" l l c ", " llc ").replace(" l l p ", " llp "))
  words.filter(word => not company_words.has(word)).join("")
}

pub fn Addressee.is_business_of(self, person: Names) -> Bool {
  person.businesses.any(name => @business_keys.has(business_key(name)))
}

pub fn Addressee.has_name_of(self, id: PersonId) -> Bool { @named.has(id) }

// Says whether it may be to the parents or guardians of someone whom it names.
pub fn Addressee.is_to_parents(self) -> Bool { @has_parent_word and not @named.is_empty() }

// Says whether it may be to the family, the husband or the wife of someone whom it names.
pub fn Addressee.is_to_relatives(self) -> Bool { @has_relatives and not @named.is_empty() }

fn Written.endings(self) -> List<List<Text>> { List.filled_by(@words.size, at => @words[at..]) }

fn has_no_given_name(words: [Text], people: [Listed]) -> Bool {
  people.any(person => last_name_fits(words, person) or group_includes(words, person))
}

fn Written.is_bare(self, people: [Listed]) -> Bool {
  @titles.is_empty() and has_no_given_name(@words, people)
}

// "Parents of Al Ng" could be Al's, and so could "A. Li" in "A. Li & Al Ng", but that doesn't show
// that it's nobody else's. For that, its own words have to be one listed name, or the start of one.
fn Written.is_known(self, people: [Listed]) -> Bool {
  claim if is_unlisted(@words, people) { not result }

  ending = @words.last() else return true
  if resident_words.has(ending) { return false }
  if has_no_given_name(@words, people) { return true }
  if @words[0] == "the" and has_no_given_name(@words[1..], people) { return true }
  people.any(it => is_whole_name(@words, it) or is_start_of_name(@words, it))
}

fn is_whole_name(words: [Text], person: Listed) -> Bool {
  claim if is_not_theirs(words, person) { not result }

  any at in 1..words.size {
    last_name_fits(words[at..], person) and are_only_given_names(words[..at], person)
  }
}

// A last word that's written out, and isn't one of theirs, may be a stranger's last name.
fn is_start_of_name(words: [Text], person: Listed) -> Bool {
  claim if is_not_theirs(words, person) { not result }

  ending = words.last() else return false
  are_only_given_names(words, person)
    and (words.size == 1
      or ending == spelling.initial(ending)
      or not not_given_to(words, person).has(ending))
}

// One word may be a middle name that they didn't list, or an initial before their first name.
fn are_only_given_names(words: [Text], person: Listed) -> Bool {
  claim if result {
    words.size > 0 and (has_their_first_name(words, person) or are_their_initials(words[0], person))
  }

  start = words.first() else return false
  if words.size == 1 and person.initials.any(it => it.join("") == start) { return true }

  (start == spelling.initial(start)
      or given_names_fit(words[..1], person)
      or person.first_name_is_split(words))
    and given_names_fit(words, person)
    and not_given_to(words, person).size <= 1
}

// Returns the words that aren't among their given names.
fn not_given_to(words: [Text], person: Listed) -> List<Text> {
  (own, respaced) = (person.given_words(), person.given_parts_in(words))
  words.filter(word => not respaced.has(word) and not own.any(it => word_fits(word, it)))
}

// Returns those whom it fits, as it stands or with one of the endings added.
fn Written.bearers(self, endings: [List<Text>], people: [Listed]) -> List<PersonId> {
  claim has_owners(result, self, people)

  var forms = endings.map(ending => Written { ..self, words: @words + ending })
  forms.push(self)
  forms += people.flat_map(person => with_initials_apart(forms, person))
  fitted = people.filter(person => forms.any(form => form.fits(person)))
  if not fitted.is_empty() or @titles.all(title => title.is_gendered()) {
    return fitted.map(person => person.id)
  }

  // Senders give people titles that they didn't list, so "Dr. Al Ng" is Al's if it's nobody else's.
  for edit form in forms { form.titles.retain(title => title.is_gendered()) }
  untitled = people.filter(person => forms.any(form => form.fits(person)))
  if not untitled.any(person => @writes_out_first_name(person)) { return [] }
  untitled.map(person => person.id)
}

// In "Al Ng & Bo" and "Al Ng & Family", the last name is at the end of an earlier name.
fn Written.bearers_after(self, earlier: [Written], people: [Listed]) -> List<PersonId> {
  endings = Set.of(earlier.flat_map(name => name.endings())).keys()
  last_names = endings.filter(ending => has_no_given_name(ending, people))
  is_family = @words is ["family" | "household"]
  (if is_family { Written {} } else { self }).bearers(last_names, people)
}

// A label may have two names with nothing between them, as in "Al Ng Bo Ng".
fn Written.side_by_side(self, people: [Listed]) -> List<PersonId> {
  if @words.size > longest_pair { return [] }

  var found = List<PersonId>()
  for cut in 2..@words.size - 1 {
    if not has_no_given_name(@words[cut - 1..cut], people) { continue }
    if has_no_given_name(@words[cut..], people) { continue }

    first = Written { titles: copy @titles, words: copy @words[..cut] }.bearers([], people)
    second = Written { ..Grammar {}.read_name(@words[cut..]), suffix: @suffix }.bearers([], people)
    if not first.is_empty() and not second.is_empty() { found += first + second }
  }

  found
}

// "JA Ng" is also read as "J. A. Ng", if those are this person's initials.
fn with_initials_apart(forms: [Written], person: Listed) -> List<Written> {
  person.initials.flat_map(initials => {
    forms.filter_map(form => {
      if form.words.first() != initials.join("") { return none }
      if not last_name_fits(form.words[1..], person) { return none }
      Written { ..form, words: initials + form.words[1..] }
    })
  })
}

fn has_womans_title(titles: [Title]) -> Bool { titles.any(title => title.group == :woman) }

// In "Mr. & Mrs. A. Ng", the given name may be either one's. Returns the partner's titles, if so.
fn Written.shared_with(self, previous: Written, people: [Listed]) -> List<Title> {
  if @titles.is_empty() or not previous.words.is_empty() { return [] }
  if has_no_given_name(@words, people) { [] } else { previous.titles }
}

// "Mrs. Al Ng" may be written to Al's wife. Returns those who could be that Al.
fn Written.husbands(self, borrowed: [List<Text>], people: [Listed]) -> List<PersonId> {
  if not has_womans_title(@titles) { return [] }
  candidates = people.filter(it => {
    not it.is_child and not has_womans_title(it.names.titles) and @writes_out_first_name(it)
  })

  Written { ..self, titles: [] }.bearers(borrowed, candidates)
}

fn Written.writes_out_first_name(self, person: Listed) -> Bool {
  given_count = @endings().find_where(ending => last_name_fits(ending, person)) else @words.size
  written_out = @words[..given_count].filter(word => word != spelling.initial(word))
  written_out.any(word => given_names_fit([word], person))
    or any at in 0..given_count { person.first_name_is_split(@words[at..given_count]) }
}

// For "Mrs. Al Ng", returns whoever "Mrs. Ng" could mean, and likewise for another title.
fn Written.spouses(self, borrowed: [List<Text>], people: [Listed]) -> List<PersonId> {
  spouse = Written { titles: if has_womans_title(@titles) { [:mrs] } else { @titles } }
  has_last_name = not Written {}.bearers(@endings(), people).is_empty()
  spouse.bearers(if has_last_name { @endings() } else { borrowed }, people)
}

fn Written.fits(self, person: Listed) -> Bool {
  claim if is_own_name(self, person) { result }

  if group_includes(@words, person) { return true }
  if not @titles.is_empty() and not @titles.any(it => title_fits(it, person.names.titles)) {
    return false
  }

  if @suffix is some(written) and person.names.suffix is some(own) and written != own {
    return false
  }

  any at in 0..@words.size {
    last_name_fits(@words[at..], person) and given_names_fit(@words[..at], person)
  }
}

// These are lines such as "The Ng Family", "The Ngs" and "Current Resident".
fn group_includes(words: [Text], person: Listed) -> Bool {
  claim if result { is_to_a_group(words) }

  ending = words.last() else return false
  if resident_words.has(ending) { return true }
  is_family = ending is "family" | "household"
  has_article = words[0] == "the"
  name = words[if has_article { 1 } else { 0 }..]
  if is_family { return last_name_fits(name[..name.size - 1], person) }
  has_article and ["s", "es"].any(plural => {
    name.join("").strip_suffix(plural) is some(single) and last_name_fits([single], person)
  })
}

// Mr. rules out only someone who's known as a woman, and the reverse. Any other title rules out
// someone who has listed their titles without it.
fn title_fits(written: Title, own: [Title]) -> Bool {
  if own.any(title => title.group == written.group) { return true }
  if written.is_gendered() { not own.any(title => title.is_gendered()) } else { own.is_empty() }
}

// Senders drop half of a name such as García-López, and close up the space in De Silva.
fn last_name_fits(written: [Text], person: Listed) -> Bool {
  claim if written.size > 0 and is_own_last_name(written, person) { result }
  claim if result { is_from_their_last_name(written, person) }

  wanted = written.join("")
  person.lasts.any(last => last.has_run(wanted))
}

// Part of one counts too.
pub fn is_a_last_name(word: Text, people: [Person]) -> Bool {
  listing(people).any(person => last_name_fits([word], person))
}

fn given_names_fit(written: [Text], person: Listed) -> Bool {
  claim if are_own_given_names(written, person) { result }
  claim if result and written.size > 0 and (written.size == 1 or is_an_initial(written[0])) {
    has_their_first_name(written, person)
  }

  if written.is_empty() { return true }

  person.firsts.any(first => {
    // A first name that's written out also counts further on, as in "J. Edgar Ng".
    first.is_written_out_in(written[1..])
      or fit_in_order(written, first.words, person)
      or (first.words.size != 1 and fit_in_order(written, [first.closed_up], person))
  })
}

// The first word has to fit, or the first few together, and then the rest as middle names.
fn fit_in_order(written: [Text], first: [Text], person: Listed) -> Bool {
  require written.size > 0
  claim if first.size > 0 and stands_for(written[0], first[0]) {
    result or not are_own_middle(written[1..], first[1..], person)
  }

  claim every cut in 1..=written.size {
    if first.size > 0 and written[..cut].join("") == first[0] {
      result or not are_own_middle(written[cut..], [], person)
    }
  }

  claim if result and first.size > 0 {
    could_be_one(written[0], first[0]) or start_by_spelling(written, first[0])
  }

  own = first + person.middle.words
  if own.is_empty() { return false }

  (word_fits(written[0], own[0]) and fit_in_middle(written[1..], own[1..], person))
    or ends_spelling(own[0], written).any(end => fit_in_middle(written[end..], own[1..], person))
}

// Each word has to be among their later names, if a middle name is known.
fn fit_in_middle(written: [Text], later: [Text], person: Listed) -> Bool {
  claim result
    or (not person.middle.words.is_empty()
      and written.join("") != person.middle.closed_up
      and any word in written {
        every other in later { not stands_for(word, other) }
      })

  middle = person.middle
  if middle.words.is_empty() or written.join("") == middle.closed_up { return true }

  known = later + spare_last_names(person)
  unknown = written.filter(word => not known.any(it => word_fits(word, it)))
  if unknown.is_empty() { return true }

  initials = middle.words.map(word => spelling.initial(word)).join("")
  respaced = Name(later).parts_in(written)
  unknown.all(word => word == initials or respaced.has(word))
}

// A former last name, or the first half of a double one, is often written as a middle name.
fn spare_last_names(person: Listed) -> List<Text> {
  var spare = person.lasts[0].words
  _ = spare.pop()
  spare + person.lasts[1..].flat_map(name => name.words)
}

fn word_fits(written: Str, own: Str) -> Bool {
  claim result == could_be_one(written, own)

  written == own or written == spelling.initial(own) or own == spelling.initial(written)
}
