import test_tabs { BrowserTab, css, open_tab, role }
import ../browsing { go_to_may, in_hole, open_with, verdict, waits }
import ../rules/fixtures { james, julia, maya }
import ../rules/person { Names, Person }

with test_tabs

fn type_name(tab: BrowserTab, first: Str, last: Str) {
  tab.type("First name", first)
  tab.type("Last name", last)
}

fn type_move(tab: BrowserTab, street: Str) {
  tab.type("New street", street)
  tab.type("New town and postal code", "Bath")
  tab.type("First day", "2027-04-01")
}

test "someone leaving is added with all their names, even one that's still being typed" {
  tab = open_tab("/")
  tab.click("Add someone leaving")
  type_name(tab, " Ana ", "Silva")
  tab.type("Suffix", "Jr.")
  tab.click("Dr.")
  tab.click("Ms.")
  tab.type("Former last names", "Reis")
  tab.press("enter")
  tab.type("New street", "5 Quay Street")
  tab.type("New town and postal code", "Bath")
  tab.type("First day", "2027-04-01")
  tab.type("Business names", "Tidal Press")
  tab.click("Save")
  expect tab.texts(css(".leaving h3")) == ["Ana Silva Jr."]
  expect tab.texts(css(".leaving dd")) == ["Ms., Dr.", "Reis", "Tidal Press"]
  expect tab.texts(css(".move > *")) == ["5 Quay Street, Bath", "From Apr 1, 2027"]
}

test "a stayer's middle name, nickname and age are saved, and the nickname protects their mail" {
  tab = open_with([julia])
  tab.click("Add someone staying")
  type_name(tab, "Tobias", "Okafor")
  tab.type("Middle name", "Milo")
  tab.click("Under 18")
  tab.type("Nicknames, former first names", "Jay")
  tab.click("Save")
  expect tab.texts(css(".staying h3, .staying .badge, .staying dl > *"))
    == ["Tobias Milo Okafor", "Under 18", "Also called", "Jay"]
  tab.click("Envelopes")
  expect in_hole(tab, 2).has("J. Okafor") and in_hole(tab, 3).has("J. A. Okafor")
  tab.click("Application")
  expect tab.texts(css(".stayers .typed")) == ["Tobias Milo Okafor", "Jay"]
}

test "the nickname field says to list a middle name that they go by" {
  tab = open_tab("/")
  tab.click("Add someone staying")
  expect tab.texts(css(".name-list:has(#other-firsts) #other-firsts-hint"))
    == ["List a middle name here too, if they go by it."]
  expect tab.attribute("Nicknames, former first names", "aria-describedby") == "other-firsts-hint"
}

test "a half-filled form is refused, and says what's missing until it's mended" {
  tab = open_tab("/")
  tab.click("Add someone leaving")
  tab.click("Save")
  expect tab.texts(css("form .alert")) == ["Give a first name and a last name."]
  type_name(tab, "Ana", "Silva")
  expect tab.texts(css("form .alert")) == ["New address 1 needs a street and a town."]
  tab.click("Staying")
  expect tab.count(css("form .alert")) == 0
  tab.click("Save")
  expect tab.texts(css(".staying h3")) == ["Ana Silva"]
}

test "two addresses on one date are refused" {
  tab = open_with([maya])
  tab.click("Edit Maya Okafor")
  tab.click("Add a later address")
  first_day = css(".move-fields + .move-fields [name=first]")
  expect tab.value(first_day) == "2027-06-01"
  tab.type(css(".move-fields + .move-fields [name=street]"), "5 Quay Street")
  tab.type(css(".move-fields + .move-fields [name=town]"), "Bath")
  tab.type(first_day, "2027-05-31")
  tab.click("Save")
  expect tab.has_text(css("form .alert"), "New addresses 1 and 2 both cover May 31, 2027.")
  tab.type(first_day, "2027-06-01")
  tab.click("Save")
  expect tab.texts(css(".move span")) == ["Feb 1, 2027 through May 31, 2027", "From Jun 1, 2027"]
}

const same_name_advice =
  "Add the address to that person, or tell two people apart by a middle name or a suffix."

test "someone who is already listed is refused, until a middle name tells the two apart" {
  set_time_limit(120s)
  refusal = "Julia Okafor is already on the form. {same_name_advice}"
  tab = open_with([Person { ..julia, names: Names { ..julia.names, middle: "" } }])
  tab.click("Add someone leaving")
  type_name(tab, "JULIA", "Okafor")
  type_move(tab, "5 Quay Street")
  if each(false, true) { tab.click("Staying") }
  tab.click("Save")
  expect tab.texts(css("form .alert")) == [refusal] and tab.value("First name") == "JULIA"
  tab.type("Middle name", "Anne")
  tab.click("Save")
  expect tab.texts(css(".person h3")) == ["Julia Okafor", "JULIA Anne Okafor"]

  tab.click("Edit JULIA Anne Okafor")
  tab.type("Middle name", "")
  tab.click("Save")
  expect tab.texts(css("form .alert")) == [refusal]
  tab.click("Cancel")
  tab.click("Discard")

  tab.click("Edit Julia Okafor")
  tab.click("Save")
  expect tab.count(css("form")) == 0
  expect tab.texts(css(".person h3")) == ["Julia Okafor", "JULIA Anne Okafor"]
}

test "a son with a suffix is another person, and the name that they share waits" {
  tab = open_with([james])
  tab.click("Add someone leaving")
  type_name(tab, "James", "Okafor")
  tab.type("Suffix", "Jr.")
  type_move(tab, "8 Harbor Row")
  tab.click("Save")
  go_to_may(tab)
  expect verdict(tab, "James Okafor")
    == ["It could be for James Okafor (staying) or James Okafor Jr. (leaving).", waits]
}

test "a stayer whose middle name is n/a has none, so a line with any middle initial waits" {
  set_time_limit(120s)
  tab = open_with([Person { ..julia, names: Names { ..julia.names, middle: "Beth" } }])
  tab.click("Add someone staying")
  type_name(tab, "James", "Okafor")
  tab.type("Middle name", "n/a")
  tab.click("Save")
  expect tab.texts(css(".staying h3")) == ["James Okafor"]
  go_to_may(tab)
  expect verdict(tab, "J. B. Okafor")
    == ["It could be for Julia Beth Okafor (leaving) or James Okafor (staying).", waits]

  tab.click("Household")
  tab.click("Add someone staying")
  type_name(tab, "James", "Okafor")
  tab.type("Middle name", "None")
  tab.click("Save")
  expect tab.texts(css("form .alert"))
    == ["James Okafor is already on the form. {same_name_advice}"]
}

test "a title in front of a first name is refused, but a name that's like a title isn't" {
  (refused, accepted) = each(("Dr. James", "Rev"), ("mr james", "Missy Ann"))
  tab = open_tab("/")
  tab.click("Add someone staying")
  type_name(tab, refused, "Okafor")
  tab.click("Save")
  expect tab.texts(css("form .alert"))
    == ["The first name begins with a title. Take it out, and tick the title instead."]
  tab.type("First name", accepted)
  tab.click("Save")
  expect tab.texts(css(".staying h3")) == ["{accepted} Okafor"]
}

test "a name of 101 letters is refused, and one of 100 is accepted" {
  set_time_limit(120s)
  refusal = "A name can have up to 100 characters. Shorten the one that begins “{"k".repeat(20)}”."
  tab = open_tab("/")
  tab.click("Add someone staying")
  type_name(tab, "Al", "k".repeat(101))
  tab.click("Save")
  expect tab.texts(css("form .alert")) == [refusal]
  tab.type("Last name", "k".repeat(100))
  tab.click("Save")
  expect tab.texts(css(".staying h3")) == ["Al {"k".repeat(100)}"]

  tab.click("Add someone staying")
  type_name(tab, "Bo", "Ng")
  tab.type("Business names", "k".repeat(101))
  tab.click("Save")
  expect tab.texts(css("form .alert")) == [refusal]
}

test "removing the first address leaves the second" {
  tab = open_with([maya])
  tab.click("Edit Maya Okafor")
  tab.click("Add a later address")
  tab.click("Remove new address 1")
  expect tab.value("New street") == "" and tab.value("First day") == "2027-06-01"
  expect tab.count(role(:button, "Remove new address 1")) == 0
}

test "a companion's address and dates can be copied" {
  tab = open_with([julia])
  tab.click("Add someone leaving")
  type_name(tab, "Ada", "Okafor")
  tab.click("Moving with Julia Anne Okafor")
  tab.click("Save")
  expect tab.texts(css(".move span")) == ["From Mar 1, 2027", "From Mar 1, 2027"]
}

test "Escape asks before it throws typing away, and only then" {
  tab = open_with([james])
  tab.click("Edit James Okafor")
  tab.press("escape")
  expect tab.count(css("form")) == 0

  tab.click("Edit James Okafor")
  tab.type("First name", "Jim")
  tab.press("escape")
  tab.click("Keep editing")
  expect tab.value("First name") == "Jim"
  tab.click("Cancel")
  tab.click("Discard")
  expect tab.texts(css(".person h3")) == ["James Okafor"]
}

test "Escape asks about a business name that's still being typed" {
  tab = open_with([james])
  tab.click("Edit James Okafor")
  tab.type("Business names", "Alder Bakery")
  tab.press("escape")
  expect tab.is_visible("Keep editing")
  tab.click("Keep editing")
  tab.click("Save")
  expect tab.texts(css(".staying dd")) == ["Mr.", "Alder Bakery"]
}

test "Escape asks after typing in any field of the form" {
  set_time_limit(120s)
  tab = open_with([julia])
  tab.click("Edit Julia Anne Okafor")
  fields = [
    "First name",
    "Middle name",
    "Last name",
    "Former last names",
    "Nicknames, former first names",
    "Business names",
    "New street",
    "New town and postal code",
  ]
  expect tab.count(css("form input:not([type=checkbox], [type=date], [type=hidden])"))
    == fields.size
  for field in fields {
    tab.type(field, "Reis")
    tab.press("escape")
    expect tab.is_visible("Keep editing")
    tab.click("Discard")
    tab.click("Edit Julia Anne Okafor")
  }
}
