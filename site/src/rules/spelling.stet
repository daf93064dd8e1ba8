// Names and addresses are compared by their words, whatever their case, accents and punctuation.
import text_search
import unicode

// A fraction counts, since 8½ isn't the same house as 8.
fn is_in_word(c: Char) -> Bool {
  unicode.is_word_char(c) or unicode.category(c) == :other_number
}

// An apostrophe doesn't end a word, since senders write both O'Neil and ONeil.
pub fn words(text: Str) -> List<Text> {
  folded = text_search.fold(text).replace("'", "").replace("’", "").replace("&", " and ")
  parts = unicode.split_where(folded, c => not is_in_word(c))
  parts.filter(part => not part.is_empty()).map(part => "{part}")
}

// Two texts have the same key when they have the same words.
pub fn key(text: Str) -> Text { words(text).join(" ") }

pub fn has_words(text: Str) -> Bool { not words(text).is_empty() }

pub fn ends_in_word(text: Str) -> Bool {
  unicode.split_where(text, c => not is_in_word(c)).last() != ""
}

// Any marks before the word are cut off with it.
pub fn cut_first_word(text: Str) -> (Str, Str) {
  (_, from_word) = unicode.split_prefix_where(text, c => is_between_words(c))
  (_, rest) = unicode.split_prefix_where(from_word, c => not is_between_words(c))
  (text[..text.size - rest.size], rest)
}

// The marks on both sides of the word go with it.
pub fn without_last_word(text: Str) -> Str {
  (to_word, _) = unicode.split_suffix_where(text, c => is_between_words(c))
  (rest, _) = unicode.split_suffix_where(to_word, c => not is_between_words(c))
  unicode.split_suffix_where(rest, c => is_between_words(c)).0
}

// An "&" stays, since it's read as a word.
pub fn trim_marks(text: Str) -> Str {
  unicode.trim_where(text, c => not is_in_word(c) and c != '&')
}

fn is_between_words(c: Char) -> Bool { not is_in_word(c) and c is not '\'' | '’' }

// Returns what was typed, without its stray spaces.
pub fn tidy(text: Str) -> Text { unicode.words(text).join(" ") }

// Returns a name's first letter, with any accent that it has.
pub fn initial(name: Str) -> Text {
  // A plain letter with no mark after it is by far the most common, and needs no Unicode tables.
  if name.bytes is ['a'..='z'] | ['a'..='z', 0..=127, ..] { return name[..1] }

  unicode.first_graphemes(unicode.trim_where(name, c => not is_in_word(c)), 1)
}

pub fn dotted_initial(name: Str) -> Text { "{initial(name)}." }

expect words("  Dr. Zoë O’Neil-Díaz ") == ["dr", "zoe", "oneil", "diaz"]
expect key("J.A. Okafor & Sons") == key("j a okafor AND sons")
expect key("Zoe\u{308}") == key("Zoë")
expect has_words("李") and not has_words(" ?! ")
expect tidy("  van  der\u{a0}Berg ") == "van der Berg"
expect cut_first_word("(O'Neil), Al") == ("(O'Neil", "), Al")
expect without_last_word("Zoë, O’Neil.") == "Zoë" and trim_marks(", Al &.") == "Al &"
expect initial("Émile") == "É" and initial("'Ana") == "A" and initial("") == ""
expect initial("al") == "a" and initial("e\u{301}mile") == "e\u{301}"
