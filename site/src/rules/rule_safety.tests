// No line that a rule covers could be anyone else's, on drawn households whose names often clash.
import ./fixtures { household_without_namesakes, staying }
import ./household { Household }
import ./person { Names, Suffix, Title }
import ./rule { Rule }
import ./samples { Sample }

// Any of these may be in any field. The later ones are the awkward ones.
table Word | text: Str {
  ann      | "Ann"
  lee      | "Lee"
  neil     | "Neil"
  ng       | "Ng"
  olga     | "Olga"
  anna     | "Anna"
  oneil    | "O'Neil"
  ann_lee  | "Ann-Lee"
  annlee   | "AnnLee"
  m        | "M"
  md       | "Md"
  attn     | "Attention"
  rev      | "Rev"
  or_name  | "Or"
  ii       | "Ii"
  parent   | "Parent"
}

data Member {
  first: Word,
  middle: Word?,
  last: Word,
  nickname: Word?,
  former: Word?,
  title: Title?,
  suffix: Suffix?,
  business: (Word, Word?, Word?)?,
}

fn as_list(word: Word?) -> List<Text> {
  if word is some(it) { [it.text] } else { [] }
}

fn Member.names(self) -> Names {
  Names {
    first: @first.text,
    middle: @middle?.text else "",
    last: @last.text,
    suffix: @suffix,
    titles: if @title is some(title) { [title] } else { [] },
    other_firsts: as_list(@nickname),
    former_lasts: as_list(@former),
    businesses: if @business is some((a, b, c)) {
      ["{(as_list(a) + as_list(b) + as_list(c)).join(" ")} Inc."]
    } else {
      []
    },
  }
}

fn expect_theirs_alone(family: Household, rule: Rule, line: Str) {
  letter = family.envelope_for(Sample { line, kind: :own })
  if letter.people != [rule.leaver] or letter.has_stranger { panic("“{line}” isn't theirs alone") }
}

const letters: List<Text> = ["A.", "D.", "L.", "M.", "N.", "O.", "Z."]

const wrappings: List<Text> = [
  "#",
  "Attn: #",
  "#, M.D.",
  "ATTENTION, # (Esq.)",
  "Attention Attn # Ph.D./D.D.S. MD",
  ", #.",
]

test "what a rule allows is covered, and is the leaver's alone" (
  leaver: Member,
  others: (Member, Member),
  title: Title,
  pick: u8,
) {
  set_time_limit(300s)
  family = household_without_namesakes([leaver, others.0, others.1].map(it => staying(it.names())))
  rule = Rule(family.people[0], family.people)
  initials = letters.filter(it => rule.takes_any_initial and not rule.left_out_middles.has(it))

  var count = Int(pick)
  for pair in rule.pairs {
    own = leaver.suffix?.label else ""
    for suffix in (if pair.needs_suffix { [own, own] } else { ["", own] }) {
      for middle in rule.middles + initials + [""] {
        for label in ["", if rule.titles.has(title) { title.label } else { "" }] {
          given = "{label} {pair.first} {middle}"
          for name in ["{given} {pair.last}", "{pair.last} {given}", "{pair.last}, {given}"] {
            count += 1
            line = wrappings[count % 7 % wrappings.size].replace("#", "{name} {suffix}")
            expect rule.covers(line)
            expect_theirs_alone(family, rule, line)
          }
        }
      }
    }
  }
}

table Filler | text: Str {
  nothing    | ""
  comma      | ","
  slash      | "/"
  ampersand  | "&"
  title      | "Mrs."
  doctor     | "Dr"
  initial    | "O."
  suffix     | "Jr."
  letters    | "M.D."
  attention  | "Attn"
  stranger   | "Tom"
}

test "so is any other line that it covers" (leaver: Member, other: Member) {
  set_time_limit(300s)
  family = household_without_namesakes([leaver, other].map(it => staying(it.names())))
  rule = Rule(family.people[0], family.people)
  (first, last) = (leaver.first.text, leaver.last.text)
  for (one, two) in [(first, last), (last, first)] {
    for before in Filler.all {
      for between in Filler.all {
        for after in Filler.all {
          line = "{before.text} {one} {between.text} {two} {after.text}"
          if rule.covers(line) { expect_theirs_alone(family, rule, line) }
        }
      }
    }
  }
}
