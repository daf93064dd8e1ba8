// A leaver's rule in plain words, the same on the card as on the application.
import locale
import ../rules/office
import ../rules/person { Title }
import ../rules/rule { Pair, Rule }
import ../rules/spelling

pub view RuleText(rule: Rule) {
  <div class="rule">
    if rule.pairs.is_empty() {
      <p>"{rule.leaver.names.full()} has no rule. Their lines are matched whole."</p>
    } else {
      <small>"Rule for {rule.leaver.names.full()}"</small>
      <p class="names">
        <Alternatives names={rule.pairs.map(pair => pair.first)}/>
        " with "
        <Alternatives names={rule.pairs.map(pair => pair.last)}/>
      </p>
      <Terms label="Must have" terms={required(rule)}/>
      <Terms label="May have" terms={allowed(rule)}/>
      <Terms label="Leaves out" terms={left_out(rule)}/>
    }
  </div>
}

// What all rules have in common.
pub view RuleKey() {
  titles = locale.list(Title.all.map(title => "{title.label}"))

  <div class="rule-key">
    <p>
      "A rule covers a line to one person with one of its first names and one of its last names, "
      "written out, in either order: "
      <b>"Title First Middle Last, Suffix"</b>" or "<b>"Last, Title First Middle, Suffix"</b>". "
      "It may have {either(office.openers)} before it, {either(office.closers)} after it, "
      "however punctuated, and nothing else that the rule doesn't allow."
    </p>
    <p>
      "The titles are {titles} Case, accents, punctuation and the commas shown don't matter, "
      "but any other comma, or & / + or ; between names, means two people."
    </p>
  </div>
}

view Alternatives(names: [Text]) {
  for at, name in Set.of(names).keys() key at {
    if at > 0 { " or " }
    <strong>{name}</strong>
  }
}

view Terms(label: Str, terms: [Text]) {
  if not terms.is_empty() { <p><b>"{label}: "</b>{terms.join("; ")}</p> }
}

fn required(rule: Rule) -> List<Text> {
  suffix = rule.leaver.names.suffix else return []
  needing = rule.pairs.filter(pair => pair.needs_suffix)
  if needing.is_empty() { return [] }
  if needing.size == rule.pairs.size { return [suffix.label] }
  ["{suffix.label} for {either(needing.map(pair => named(pair)))}"]
}

fn allowed(rule: Rule) -> List<Text> {
  var terms = List<Text>()
  refused = Title.all.filter(title => not rule.titles.has(title)).map(title => "{title.label}")
  if not rule.titles.is_empty() { terms.push(all_but("any one title", refused)) }
  if rule.takes_any_initial {
    terms.push(all_but("any one middle initial", rule.left_out_middles))
  }

  if not rule.middles.is_empty() { terms.push("{either(rule.middles)} in the middle") }
  if rule.leaver.names.suffix is some(suffix) and rule.pairs.any(pair => not pair.needs_suffix) {
    terms.push(suffix.label)
  }

  terms
}

fn left_out(rule: Rule) -> List<Text> {
  var terms = rule.left_out_pairs.map(pair => named(pair))
  if rule.titles.is_empty() { terms.push("every title") }
  if rule.takes_any_initial { return terms }
  if not spelling.has_words(rule.leaver.names.middle) { terms.push("every middle initial") }
  terms + rule.left_out_middles.map(middle => {
    is_whole = middle == rule.leaver.names.middle
    if is_whole { "the middle name {middle} written in full" } else { "{middle} in the middle" }
  })
}

fn all_but(kind: Str, refused: [Text]) -> Text {
  if refused.is_empty() { kind } else { "{kind} but {either(refused)}" }
}

fn named(pair: Pair) -> Text { "{pair.first} with {pair.last}" }

fn either(options: [Text]) -> Text { locale.list(options, :disjunction) }
