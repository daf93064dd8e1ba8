import ./example
import ./fixtures { day, household_of, james, long_named, mrs_julia }
import ./person { Names }

const womens_titles: List<Title> = [:ms, :mrs, :miss]

fn rule_of(leaver: Names, others: [Names]) -> Rule {
  people = household_of(([leaver] + others).map(names => Person { ..james, names })).people
  Rule(people[0], people)
}

fn left_out_titles(rule: Rule) -> List<Title> { Title.all.filter(it => not rule.titles.has(it)) }

fn pairs_of(rule: Rule) -> List<Text> { rule.pairs.map(pair => "{pair.first} {pair.last}") }

test "each of the example's leavers has a rule" {
  [mother, daughter] = for_leavers(example.okafors(day("2027-01-01")).people) else panic("not two")
  expect pairs_of(mother) == ["Julia Okafor", "Julia Brandt"]
    and pairs_of(daughter) == ["Maya Okafor"]
  expect left_out_titles(mother) == [:mr] and left_out_titles(daughter) == [:mr]
  expect mother.takes_any_initial and mother.middles.is_empty()
  expect not daughter.takes_any_initial and daughter.middles == ["Rose", "R."]
}

test "a rule covers its names in either order, with what else it allows" {
  rule = rule_of(Names { ..mrs_julia, other_firsts: ["Jo Jo"], former_lasts: ["de Wit"] }, [])
  for line in [
    "Ms. Julia Okafor",
    "OKAFOR JULIA A",
    "Okafor, Julia",
    "Attn: Jo-Jo de Wit",
    "De Wit, Rev Julia É.",
    "Julia Okafor, M.D., PhD",
    ", Okafor\u{ff0c}Julia;",
  ] {
    expect rule.covers(line)
  }

  for line in [
    "J. Okafor", "Okafor", "Julia", "Mr. Julia Okafor", "Julia Anne Okafor", "Julia A. B. Okafor",
    "Julia 3 Okafor", "Julia Okafor Jr.", "Dr. Mrs. Julia Okafor", "Dr. Okafor, Julia", "Jo Okafor",
    "Julia Wit", "Julia, Okafor", "Okafor/Julia", "Okafor & Julia", "Julia & Tom Okafor",
    "To Julia Okafor", "Julia Okafor RN", "Julia Okafor & M. D.", "Julia Okafor-de Wit", "",
  ] {
    expect not rule.covers(line)
  }
}

test "a husband's rule leaves out the titles by which his wife is written to" {
  has_titles = each(true, false)
  husband = Names { ..james.names, titles: if has_titles { [:mr] } else { [] } }
  wife = Names { first: "Ruth", last: "Okafor", titles: if has_titles { [:mrs] } else { [] } }
  rule = rule_of(husband, [wife])
  expect left_out_titles(rule) == womens_titles and rule.covers("Dr. James Okafor")
  expect not rule.covers(each("Mrs. James Okafor", "Okafor, Mrs. James"))
}

test "a middle name is left out if it's someone else's first name" {
  rule = rule_of(Names { ..mrs_julia, middle: "Anne" }, [Names { first: "Anne", last: "Okafor" }])
  expect rule.middles == ["A."] and rule.left_out_middles == ["Anne"]
  expect rule.covers("Julia Okafor") and rule.covers("Julia A. Okafor")
  expect not rule.covers(each("Julia Anne Okafor", "OKAFOR JULIA ANNE", "Julia B. Okafor"))
}

test "several middle names count together, and one that's an initial counts once" {
  expect rule_of(Names { ..mrs_julia, middle: "Anne-Marie" }, []).middles == ["Anne-Marie", "A. M."]
  expect rule_of(Names { ..mrs_julia, middle: "A" }, []).middles == ["A"]
}

test "a son's rule requires his suffix, if his father has another" {
  father = Names { first: "John", last: "Smith", suffix: :sr, titles: [:mr] }
  son = Names { ..father, suffix: :jr, other_firsts: ["Jack"] }
  rule = rule_of(son, [father])
  expect rule.covers(each("SMITH JOHN JR", "Mr. John Smith, Jr.", "Jack Smith", "Jack Smith Jr"))
  expect not rule.covers("John Smith") and not rule.covers("John Smith Sr.")
  expect pairs_of(rule_of(son, [Names { ..father, suffix: none }])) == ["Jack Smith"]
}

test "a pair is left out if it could be someone else's, forward or backward" {
  rule = rule_of(Names { ..mrs_julia, former_lasts: ["Brandt"] }, [
    Names { ..mrs_julia, last: "Brandt" },
  ])
  expect pairs_of(rule) == ["Julia Okafor"] and not rule.covers("Julia Brandt")
  expect rule.left_out_pairs == [Pair { first: "Julia", last: "Brandt" }]

  thomas = Names { first: "Thomas", last: "James" }
  expect rule_of(thomas, [Names { first: "James", last: "Thomas" }]).pairs.is_empty()
}

test "whatever spells someone else's business is left out, even with office words around it" {
  owner = Names { ..james.names, businesses: ["Dr. Julia Okafor LLC", "Okafor Julia Q, D.D.S."] }
  rule = rule_of(mrs_julia, [owner])
  expect left_out_titles(rule) == [:mr, :dr] and rule.left_out_middles == ["Q."]
  expect rule.covers("Julia R. Okafor") and not rule.covers("Julia Q. Okafor")

  business = each("Julia Okafor Inc.", "Julia Okafor MD", "Attention JuliaOkafor Esq")
  expect rule_of(mrs_julia, [Names { ..owner, businesses: [business] }]).pairs.is_empty()
  expect rule_of(Names { ..mrs_julia, businesses: [business] }, [james.names]).pairs.size == 1
}

test "so is an initial that makes it someone else's name" {
  neil = Names { first: "Al", last: "Neil" }
  expect rule_of(neil, [Names { first: "Al", last: "O'Neil" }]).left_out_middles == ["O."]

  // Backward, "Thomas É. James" is É. James Thomas.
  others = [Names { first: "Émile", last: "Thomas" }, Names { first: "James", last: "Ng" }]
  expect rule_of(Names { first: "Thomas", last: "James" }, others).left_out_middles == ["E."]
}

test "so is one that's a last name, or that a title or an office word turns into a first initial" {
  (leaver, other, initial) = each(
    (Names { first: "Al", last: "Ng" }, Names { first: "Al", last: "O" }, "O."),
    (Names { first: "Al", last: "Rev" }, Names { first: "Eve", last: "Rev" }, "E."),
    (Names { first: "Attention", last: "Ng" }, Names { first: "Eve", last: "Md" }, "E."),
  )

  expect rule_of(leaver, [other]).left_out_middles == [initial]
}

test "so is a pair that an office word makes someone else's name" {
  other = each(Names { first: "Attention", last: "Okafor" }, Names { first: "Julia", last: "Esq" })
  expect rule_of(mrs_julia, [other]).pairs.is_empty()
  expect rule_of(mrs_julia, [Names { first: "Md", last: "Okafor" }]).covers("Okafor, Julia, MD")
}

test "long last names leave out only what could be someone else's" {
  rules = for_leavers(household_of(long_named).people)
  expect rules.map(rule => rule.left_out_pairs.map(pair => "{pair.first} {pair.last}"))
    == [["María del Carmen López de la Cruz"], [], ["María José de la Cruz López"]]
  expect rules.map(rule => left_out_titles(rule)) == [[:mr], womens_titles, []]
  expect rules.all(rule => rule.takes_any_initial and rule.left_out_middles.is_empty())
}

// Drawn households found these.
test "an awkward name's rule covers nothing that isn't theirs alone" {
  (leaver, other, line) = each(
    (
      Names { first: "Anna", last: "Ii", suffix: :jr },
      Names { first: "Lee", last: "Rev" },
      "Rev. Anna L. Ii Jr.",
    ),
    (
      Names { first: "Al", last: "Attention" },
      Names { first: "Mia", last: "Md" },
      "Attention Al M., M.D.",
    ),
    (Names { first: "Md", last: "Rev" }, james.names, ", Rev, Md."),
    (Names { first: "Ii", middle: "Parent", last: "Parent" }, james.names, "Parent Ii Parent"),
    (
      Names { first: "Or", last: "M", suffix: :sr },
      Names { first: "Lee", last: "Md" },
      "M Or Sr, M.D.",
    ),
    (
      Names { first: "Lee", last: "Attention", suffix: :sr },
      Names { first: "Attention", last: "Ann-Lee", suffix: :ii },
      "Attention Attn Attention, Lee Sr.",
    ),
  )

  people = household_of([leaver, other].map(names => Person { ..james, names })).people
  expect not Rule(people[0], people).covers(line) or addressee.means_only(line, people[0], people)
}
