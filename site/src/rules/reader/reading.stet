// What the steps of reading have found in a line. Mail that has no stranger may go unasked, so this
// is a module by itself, and no step can clear `has_stranger` except by `add_alternative`.
// After the last step, `Addressee.new` also overlooks it in a made-up line or a listed business.
import ../person { PersonId }

// `has_stranger` says that one of the line's names may be that of someone who isn't listed.
pub type Reading { pub named: List<PersonId> = [], pub readonly has_stranger: Bool = false }

pub fn Reading.new(has_stranger: Bool = false) -> Reading { Reading { has_stranger } }

pub fn Reading.has_name_of(self, id: PersonId) -> Bool { @named.has(id) }

pub fn Reading.add_stranger(edit self) { @has_stranger = true }

// A name that nobody bears is a stranger's.
pub fn Reading.add_name(edit self, bearers: [PersonId]) {
  @named.extend(bearers)
  if bearers.is_empty() { @has_stranger = true }
}

// Adds its people, and its stranger if it has one.
pub fn Reading.add(edit self, other: Reading) {
  @named.extend(other.named)
  if other.has_stranger { @has_stranger = true }
}

// `other` is another way to read the whole line. If that has no stranger, it shows that what looked
// like a stranger's name is a listed person's. Just three steps offer one:
// - `read_with_double_names`, for "A. Ng-Li", if each name starts with a listed given name;
// - `read_forward_and_backward`, for "NG AL", unless a name is unknown in both orders;
// - `read_with_office_words`, for "Al Md", if the word that's put back completes someone's name.
pub fn Reading.add_alternative(edit self, other: Reading) {
  @named.extend(other.named)
  if not other.has_stranger { @has_stranger = false }
}
