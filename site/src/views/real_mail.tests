// Whom the page says a typed line could be for, and who signs for it. The lines are to couples,
// families and parents, or have a given name, a title or a suffix that's written in an odd way.
import test_tabs { BrowserTab, css }
import ../browsing {
  choose, coverage, forwarded, leave_the_rest, open_in_may, options, outcome_that_day, said_of,
  test_line, verdict, waits, whose,
}
import ../rules/fixtures { james, leaving, mrs_julia, mrs_ruth, staying }
import ../rules/person { Names, Person, Title }

with test_tabs

const only_julia = "It fits only Julia Anne Okafor (leaving)."
const james_or_julia = "It could be for James Okafor (staying) or Julia Anne Okafor (leaving)."
const james_or_ruth = "It could be for James Okafor (leaving) or Ruth Okafor (staying)."

const james_julia_or_stranger = "It could be for James Okafor (staying), Julia Anne Okafor (leaving), or someone who isn't listed."

const ruth = staying(mrs_ruth)
const julia_anne = leaving(Names { ..mrs_julia, middle: "Anne" })
const maya = Person { ..leaving(Names { first: "Maya", last: "Okafor" }), is_child: true }

fn titled(who: Person, titles: [Title]) -> Person {
  Person { ..who, names: Names { ..who.names, titles } }
}

// Forwards the line with Julia, leaves the rest, and reads James's entry on the application.
fn expect_james_to_sign(tab: BrowserTab, line: Str) {
  test_line(tab, line)
  choose(tab, line, "Forward with Julia Anne Okafor")
  tab.click("Done")
  leave_the_rest(tab)
  tab.click("Get the application")
  expect tab.texts(css(".stayers strong, .stayers .consent .typed, .stayers .signature > *"))
    == ["James Okafor", line, "Signature", "Date"]
  expect tab.count(css(".draft")) == 0
}

test "Mr. beside Mrs. is a couple" {
  line = each("MR MRS OKAFOR", "Mrs Mr Okafor", "Mr. Mrs. J. Okafor")
  expect verdict(open_in_may([james, julia_anne]), line) == [james_or_julia, waits]
}

test "a couple's titles wait with or without a slash, whichever is tested first" {
  tab = open_in_may([james, julia_anne])
  lines: List<Text> = ["MR MRS OKAFOR", "Mr/Mrs Okafor"]
  for line in each(lines, lines.reversed()) { expect verdict(tab, line) == [james_or_julia, waits] }
}

test "any other run of titles means those who have one of them" {
  set_time_limit(120s)
  line = each("Prof. Dr. Okafor", "Dr Mrs Okafor")
  doctor = titled(julia_anne, [:mrs, :dr])
  expect verdict(open_in_may([james, doctor]), line) == [only_julia, forwarded]
  expect verdict(open_in_may([titled(james, [:mr, :dr]), doctor]), line) == [james_or_julia, waits]
}

test "a wife is named when she's written to by her husband's name" {
  tab = open_in_may([leaving(james.names), ruth])
  line = each(
    "Mr. and Mrs. James Okafor",
    "Mr. & Mrs. J. Okafor",
    "MR MRS JAMES OKAFOR",
    "Mrs. James Okafor",
  )
  expect verdict(tab, line) == [james_or_ruth, waits]
}

test "she signs if such a line is forwarded with him" {
  tab = open_in_may([leaving(james.names), ruth])
  test_line(tab, "Mr. and Mrs. James Okafor")
  choose(tab, "Mr. and Mrs. James Okafor", "Forward with James Okafor")
  tab.click("Done")
  leave_the_rest(tab)
  tab.click("Get the application")
  expect tab.texts(css(".stayers strong, .stayers .consent, .stayers .signature > *")) == [
    "Ruth Okafor",
    "I agree that these may be forwarded with someone else: Mr. and Mrs. James Okafor",
    "Signature",
    "Date",
  ]
  expect tab.count(css(".draft")) == 0
}

test "she's named with no titles ticked too" {
  tab = open_in_may([titled(leaving(james.names), []), titled(ruth, [])])
  expect verdict(tab, "Mrs. James Okafor") == [james_or_ruth, waits]
  expect verdict(tab, "James Okafor") == ["It fits only James Okafor (leaving).", forwarded]
}

test "a wife who isn't on the form is someone who isn't listed" {
  tab = open_in_may([leaving(james.names)])
  meaning = "It could be for James Okafor (leaving) or someone who isn't listed."
  expect verdict(tab, "Mr. and Mrs. James Okafor") == [meaning, waits]
  expect verdict(tab, "Mrs. James Okafor") == [meaning, waits]
}

test "Mrs. with her own name or initial is still hers alone" {
  tab = open_in_may([james, julia_anne])
  expect verdict(tab, "Mrs. Julia Okafor") == [only_julia, forwarded]
  expect verdict(tab, "Mrs. J. Okafor") == [only_julia, forwarded]
  expect verdict(tab, "Mr. and Mrs. James Okafor") == [james_or_julia, waits]
}

test "initials without their stops wait, until something rules the stayer out" {
  set_time_limit(120s)
  tab = open_in_may([james, julia_anne])
  expect verdict(tab, "JA Okafor") == [james_or_julia, waits]
  expect verdict(tab, "Mrs JA Okafor") == [only_julia, forwarded]

  tobias = Person { ..james, names: Names { ..james.names, middle: "Tobias" } }
  expect verdict(open_in_may([tobias, julia_anne]), "JA Okafor") == [only_julia, forwarded]
}

test "two people's initials aren't taken for a line with one person's" {
  tab = open_in_may([leaving(james.names), ruth])
  expect verdict(tab, "J R Okafor") == ["It fits only James Okafor (leaving).", forwarded]
  expect verdict(tab, "J/R Okafor") == [james_or_ruth, waits]
}

test "a letter to a student's parents doesn't follow her to college" {
  tab = open_in_may([james, julia_anne])
  expect verdict(tab, "To the Parents of Julia Okafor") == [james_julia_or_stranger, waits]
}

test "a letter to a child's parents could be for either of them" {
  line = each(
    "Parents of Maya Okafor",
    "To the Parents of Maya Okafor",
    "Parent/Guardian of Maya Okafor",
  )

  listed = "James Okafor (staying), Julia Anne Okafor (leaving), Maya Okafor (leaving)"
  expect verdict(open_in_may([james, julia_anne, maya]), line)
    == ["It could be for {listed}, or someone who isn't listed.", waits]
}

test "the parent who stays signs if it's forwarded with the other" {
  expect_james_to_sign(open_in_may([james, julia_anne, maya]), "Parents of Maya Okafor")
}

test "a letter to someone called Parent is hers alone" {
  tom = Person { ..james, names: Names { first: "Tom", last: "Parent" } }
  tab = open_in_may([tom, leaving(Names { first: "Julia", last: "Parent" })])
  expect verdict(tab, "Julia Parent") == ["It fits only Julia Parent (leaving).", forwarded]
}

test "a stayer signs for a line that has his business, or his name with letters after it" {
  baker = Person { ..james, names: Names { ..james.names, businesses: ["Alder Bakery"] } }
  line = each("Julia Okafor c/o Alder Bakery", "Julia Okafor & J. Okafor MD")
  tab = open_in_may([baker, julia_anne])
  test_line(tab, line)
  choose(tab, line, "Forward with Julia Anne Okafor")
  tab.click("Done")
  tab.click("Application")
  expect tab.texts(css(".stayers .consent .typed")) == [line]
}

test "a word in front of a couple's name doesn't hide the husband" {
  tab = open_in_may([james, julia_anne])
  expect verdict(tab, "To Mr. and Mrs. Okafor") == [james_julia_or_stranger, waits]
  expect verdict(tab, "Attn Mr & Mrs Okafor") == [james_or_julia, waits]
}

test "he signs if such a line is forwarded with his wife" {
  expect_james_to_sign(open_in_may([james, julia_anne]), "To Mr. and Mrs. Okafor")
}

test "a word in front of her own name doesn't make it his" {
  meaning = "It could be for Julia Anne Okafor (leaving) or someone who isn't listed."
  tab = open_in_may([james, julia_anne])
  expect verdict(tab, "To Julia Okafor") == [meaning, waits]
  expect verdict(tab, "Attn Julia Okafor") == [only_julia, forwarded]
}

test "a stayer's two last names could be hers with the former one last" {
  set_time_limit(120s)
  stayer = Person { ..james, names: Names { ..julia_anne.names, former_lasts: ["Brandt"] } }
  tab = open_in_may([stayer, leaving(Names { first: "Jane", last: "Brandt" })])
  expect verdict(tab, "J. Okafor-Brandt")
    == ["It could be for Julia Anne Okafor (staying) or Jane Brandt (leaving).", waits]
  expect verdict(tab, "Jane Brandt") == ["It fits only Jane Brandt (leaving).", forwarded]
}

test "a wife is named when his name is written backward" {
  expect verdict(open_in_may([leaving(james.names), ruth]), "Okafor, Mrs. James")
    == [james_or_ruth, waits]
}

test "two people whose names are each other's backward could each get the other's mail" {
  stayer = Person { ..james, names: Names { first: "James", last: "Thomas" } }
  tab = open_in_may([leaving(Names { first: "Thomas", last: "James" }), stayer])
  expect verdict(tab, "Thomas James")
    == ["It could be for Thomas James (leaving) or James Thomas (staying).", waits]
}

const kim = Person { ..leaving(Names { first: "Kim", last: "Okafor" }), is_child: true }
const adeyemi = Person { ..ruth, names: Names { ..ruth.names, last: "Adeyemi" } }

test "a wife with her own last name is asked about, and signs, for the family and the couple" {
  set_time_limit(120s)
  line = each("The Okafor Family", "Mr. & Mrs. James Okafor")
  tab = open_in_may([leaving(james.names), kim, adeyemi])
  expect verdict(tab, line) == [
    "It could be for James Okafor (leaving), Kim Okafor (leaving), or Ruth Adeyemi (staying).",
    waits,
  ]

  tab.click("Choices")
  choose(tab, line, "Forward with James Okafor")
  tab.click("Application")
  expect tab.texts(css(".stayers strong, .stayers .consent .typed")) == ["Ruth Adeyemi", line]
}

test "her family could be his too, but a family that fits nobody isn't theirs" {
  tab = open_in_may([leaving(james.names), kim, adeyemi])
  expect verdict(tab, "The Adeyemi Family")
    == ["It could be for James Okafor (leaving) or Ruth Adeyemi (staying).", waits]
  expect verdict(tab, "The Smith Family")
    == ["It doesn't fit anyone on the form.", "Stays at the old address"]
}

test "two adults who fit a couple's name keep it to themselves, but not the family's" {
  tab = open_in_may([leaving(james.names), julia_anne, adeyemi])
  expect verdict(tab, "Mr. & Mrs. Okafor")
    == ["It could be for James Okafor (leaving) or Julia Anne Okafor (leaving).", forwarded]
  expect verdict(tab, "The Okafor Family")[1] == waits
}

test "a family's line could be a lodger's, but not his child's" {
  set_time_limit(120s)
  tom = staying(Names { first: "Tom", last: "Lee" })
  child = Person { ..staying(Names { first: "Kim", last: "Lee" }), is_child: true }
  tab = open_in_may([leaving(james.names), leaving(mrs_julia), tom, child])
  adults = "James Okafor (leaving), Julia Okafor (leaving), or Tom Lee (staying)"
  for line in ["The Okafors", "Attn: Okafor Household"] {
    expect verdict(tab, line) == ["It could be for {adults}.", waits]
  }

  expect said_of(tab, "Mr. & Mrs. Okafor", [whose, outcome_that_day, options])
    == ["It could be for James Okafor (leaving) or Julia Okafor (leaving).", forwarded]
}

const lee = Names { first: "Lee", last: "Okafor", titles: [:mr] }
const leeann = Person { ..ruth, names: Names { first: "LeeAnn", last: "Okafor", titles: [:ms] } }

test "a stayer's first name could mean her when it's written in two parts" {
  set_time_limit(120s)
  tab = open_in_may([leaving(lee), leeann])
  for line in ["Lee Ann Okafor", "Lee-Ann Okafor", "Okafor, Lee Ann"] {
    expect verdict(tab, line)
      == ["It could be for Lee Okafor (leaving) or LeeAnn Okafor (staying).", waits]
  }

  expect said_of(tab, "Lee Okafor", [coverage]) == ["The rule for Lee Okafor covers it."]
}

test "so it could if those are the leaver's first and middle names, and his rule leaves it out" {
  tab = open_in_may([leaving(Names { ..lee, middle: "Ann" }), leeann])
  expect verdict(tab, "Lee Ann Okafor")
    == ["It could be for Lee Ann Okafor (leaving) or LeeAnn Okafor (staying).", waits]
  expect said_of(tab, "Lee Ann Okafor", [coverage]) == ["No rule covers it."]
}

test "it still could with her two last names, with office words, or with an ampersand in it" {
  set_time_limit(120s)
  once_brandt = staying(Names { ..leeann.names, former_lasts: ["Brandt"] })
  tab = open_in_may([leaving(lee), once_brandt])
  expect verdict(tab, "Lee Ann Okafor-Brandt")
    == ["It fits only LeeAnn Okafor (staying).", "Stays at the old address"]
  expect verdict(tab, "Attn: Okafor, Lee-Ann, M.D.")
    == ["It could be for Lee Okafor (leaving) or LeeAnn Okafor (staying).", waits]

  both = "Lee Okafor (leaving), LeeAnn Okafor (staying)"
  expect verdict(tab, "Lee & Ann Okafor")
    == ["It could be for {both}, or someone who isn't listed.", waits]
}

test "a stayer's nickname could mean him when it's written as initials" {
  thomas = Names { first: "Thomas", middle: "Lee", last: "Okafor", other_firsts: ["TJ"] }
  tina = leaving(Names { first: "Tina", middle: "Jane", last: "Okafor" })
  expect verdict(
    open_in_may([tina, Person { ..ruth, names: thomas }]),
    each("T. J.", "TJ") + " Okafor",
  ) == ["It could be for Tina Jane Okafor (leaving) or Thomas Lee Okafor (staying).", waits]
}

test "a stayer's middle name could mean her when it's closed up" {
  mary = Names { first: "Mary", last: "Smith" }
  tab = open_in_may([leaving(mary), Person { ..ruth, names: Names { ..mary, middle: "Jo-Ann" } }])
  expect verdict(tab, "Mary JoAnn Smith")
    == ["It could be for Mary Smith (leaving) or Mary Jo-Ann Smith (staying).", waits]
  expect verdict(tab, "Mary Beth Smith") == ["It fits only Mary Smith (leaving).", forwarded]
}

test "a wife's title still names her when it comes last" {
  set_time_limit(120s)
  tab = open_in_may([leaving(james.names), ruth])
  for line in ["Okafor, James (Mrs.)", "OKAFOR JAMES MRS"] {
    expect verdict(tab, line) == [james_or_ruth, waits]
  }

  expect verdict(tab, "Okafor, James (Mr.)") == ["It fits only James Okafor (leaving).", forwarded]
}

test "it does among office words too, and his own title after his name may be a stranger's" {
  set_time_limit(120s)
  tab = open_in_may([leaving(james.names), ruth])
  for line in ["Attn: OKAFOR JAMES MRS", "Okafor, James (Mrs.), M.D."] {
    expect verdict(tab, line) == [james_or_ruth, waits]
  }

  expect verdict(tab, "James Okafor (Mr.)")
    == ["It could be for James Okafor (leaving) or someone who isn't listed.", waits]
}

test "a husband's title still names him after an initial" {
  tobias = Person { ..james, names: Names { ..james.names, middle: "Tobias" } }
  tab = open_in_may([leaving(Names { ..julia_anne.names, middle: "" }), tobias])
  expect verdict(tab, each("Okafor, J. (Mr.)", "OKAFOR J MR"))
    == ["It could be for Julia Okafor (leaving) or James Tobias Okafor (staying).", waits]
}

test "a father's suffix isn't just taken for his son's middle name" {
  son = Names { first: "John", last: "Smith", suffix: :jr }
  father = Person { ..james, names: Names { ..son, middle: "Paul", suffix: :sr } }
  expect verdict(open_in_may([leaving(son), father]), each("John Sr. Smith", "Smith, John Senior"))
    == ["It could be for John Smith Jr. (leaving) or John Paul Smith Sr. (staying).", waits]
}
