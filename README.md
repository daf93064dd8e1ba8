# Mail Forwarding Request

When only part of a family moves, forwarding by last name can take the wrong people's letters. This
page is a post office form that tests a household's instructions on sample envelopes first. The
customer settles the doubtful names, and prints an application and an instruction card for the
sorter. It runs in the browser, with no server.

## Starting it

The page is written in Stet, whose pages are experimental, and it has been tried only in Chromium.
You need Stet and Node 22.15 or later. Run `stet run --watch` in this folder, and then open
http://127.0.0.1:8080.

## From a household to a printed card

1. Under **Household**, give the old address, and list who is leaving and who is staying. Add their
   titles, former names and businesses, and each leaver's new addresses and dates.
2. Under **Envelopes**, drag along the timeline to see where each sample would go on that day. Open
   one to see why, or type in a name from your real mail.
3. Under **Choices**, leave each doubtful name at the old address, or forward it with one person.
4. Under **Application**, print the application and the sorter's card. The card has a rule for each
   leaver's name, and lists the other lines that are to be forwarded.

### An example

1. Press **Try it with the Okafor family**. Julia and Maya are leaving, and James and Milo stay.
2. Open **Choices**. It says "9 of 9 names still to settle". The first is "J. Okafor", which could
   be for James or Julia.
3. For that name, pick **Forward with Julia Okafor**. Then press **Leave the rest at the old
   address**, and the page says "Every name is settled".
4. Press **Get the application**. It says "Ready to sign". The card forwards "J. Okafor ★" to
   8 Harbor Row, where the star marks a choice. James signs for that name, since it could be his.
5. Press **Print the application and card**.

## What is proved, and what is only tested

These are proved for any household on any day:

- Each envelope has exactly one outcome. It stays, goes to one address, or waits for a choice.
- A name that could mean someone at home is never forwarded without a choice, and whoever could lose
  a letter by that choice signs for it.
- One person can't have two forwarding addresses on one date.
- A sorter who follows the card sends each of the page's envelopes where the page does.

One gap runs through them: **"could mean" is the page's own reading of a line.** It's proved to find
a person's own name in its usual forms, and to notice most unlisted names. The rest of reading is
only tested. If it overlooks a stayer, their mail can be forwarded with no choice and no signature,
and [Limits](#limits) has the known cases.

It's also only tested that every line a leaver's rule covers is theirs alone, that the form is
saved, and that the page draws what was worked out. [The proofs in detail](#the-proofs-in-detail)
says just where each proof ends.

## The rules

### The form

- Everyone needs a first name and a last name. A first name is refused if it begins with a title and
  has more words, as "Dr. James" does. A middle name that's just "N/A", "None" or "NMN" is saved as
  none, but "Na" and "N. A." are kept. Both happen as a person is saved, so a form that's already in
  the tab keeps such names until then.
- Each name, nickname, former name and business name may have 100 characters, once it's tidied. A
  typed line may have 200, though a longer one that's already saved is kept.
- No two people may have the same full name, which is one with the same words, whichever fields they
  were typed in. Any other names are two people.
- A move includes its first and last days. Outside them, mail goes to the old address. Forwarding
  has no limit on its dates, and may start in the past.
- A request is ready just when it has an old address, someone is leaving, no new address is the old
  one, and no envelope is in doubt on any day.
- Leavers always sign the application. A stayer signs only if a line that could be theirs was chosen
  to go with someone else. A parent or guardian signs for anyone under 18.
- The counter's computer may be shared, so the form is kept in the tab's session storage. It
  outlasts a reload, a new tab doesn't see it, and **Start over** erases it after a yes. A person's
  details are kept once they're saved.
- A saved form is checked as it's read, and isn't used if its moves overlap, a name is too long, or
  two people share an id or a full name. **Start over** still erases it.

### Envelopes

- Each person has an envelope for each business, and for each present or former last name after
  their first name, a nickname, the initial of either, or a title with or without the first name.
  There's one for each pair of adults, for each typed line and, with two people or more, for each
  "The Okafor Family".
- Lines that read the same share one envelope. Case, accents and punctuation don't matter in names
  or addresses, and nor does a business's Inc., LLC, LLP, Ltd., Co. or Corp., short or spelled out.
- But a comma, semicolon, slash, plus, "c/o" or "care of" joins two names as "&" does, so "J/R
  Okafor" and "J. R. Okafor" get separate envelopes. So do "Okafor, J.", "Okafor J." and
  "Okafor/J." Each has its own choice, even if they mean the same people.
- Until there's a choice, an envelope waits just when the people it could mean are apart, even if
  they're leavers at two addresses. Anyone at the old address on that day counts as staying,
  including a leaver who hasn't gone yet or has come back, and so does someone who isn't listed.
- A typed line stays until it's removed. While a sample reads the same, they share its envelope, and
  **Remove this envelope** appears only once that sample is gone.

### Whom a line could mean

A name could "equally" mean someone whenever nothing on the envelope rules them out, so the page
errs toward asking. "J. A. Okafor" could mean a James Okafor who listed no middle name. Titles and
joining words are read in English.

**Given names and last names**

- A first name, nickname or middle name could mean its owner with its parts apart, hyphenated or
  closed up. So could middle initials, as in "John PG Smith". A name may be split at any letter, so
  "Paul A. Okafor" could mean a Paula, and "Lee & Ann Okafor" a LeeAnn. But a first name isn't
  closed up with a middle name, so "LeeAnn Okafor" doesn't mean a Lee whose middle name is Ann.
- "JA Okafor" means everyone whom "J. A. Okafor" could, if those are a listed Okafor's initials.
  Other letters are read as a name, and ones that spell a title, such as "MR", as that title.
- Nicknames count only if they're listed. A middle name counts by itself only if it's listed as a
  nickname, as the form says beside that field.
- Half of a double last name could mean its owner. So could a present and a former last name
  together, in either order, as in "J. Okafor-Brandt" or "Mrs. Brandt-Okafor". With no given name,
  that line may also be a stranger's.
- A name may also be a stranger's if more than an initial comes before the first name, or if it has
  two given names that its owner didn't list. So "To Julia Okafor" and "Julia Mary Anne Okafor"
  wait, as "Tom Smith Julia Okafor" does.
- Someone may be called Or, Ii or Rev. A typed line for them may also be taken for a stranger's.

**Titles and suffixes**

- Ms., Mrs. and Miss are read as one title, even in "Ms. James Okafor", and so are Dr. and Prof. Mr.
  rules out only someone listed with a woman's title, and the reverse. Any other title rules out
  those who listed theirs without it.
- If a name with its first name written out fits nobody only because of Dr., Prof., Rev. or Mx.,
  it's read without that title. So "Rev. James Okafor" is James's, and "Rev. J. Okafor" isn't.
- Mr. beside a woman's title, in either order, reads as if "&" stood between them. Any other run of
  titles could mean anyone whom the line would fit with just one of them, and a title is only
  dropped from it if that's nobody.
- A given name or initial that two titles share rules out neither, so "Mr. and Mrs. J. Okafor" could
  also mean whoever "Mrs. Okafor" could. "Mrs. James Okafor" could mean them and James, if he's an
  adult with no woman's title ticked. In both, if "Mrs. Okafor" fits nobody, she is someone who
  isn't listed.
- "James Okafor, Jr." is one name. "James Okafor Sr. & Jr." and "James Okafor & Jr." are two.
- A title or a suffix after a listed first name or any initial is out of place, as in "Okafor, James
  (Mrs.)" and "John Sr. Smith". The line also means whoever it would with that word in its usual
  place, and Senior, Junior, 2nd, 3rd and 4th count as suffixes there. That only adds to what it
  could mean. So "James Okafor (Mr.)" still waits, since it may be a stranger's, and "John Sr.
  Smith" goes with John Smith Jr. if no other John is listed. No such word is moved past a last name
  that's an office word, such as Md.

**Last name first, and office words**

- One listed last name and then only given names or initials is also read last name first, as in
  "OKAFOR JULIA A", "Okafor, Mrs. James" or "SMITH JOHN JR". If that fits someone, a comma after the
  last name is ignored. The line still means anyone whom it fits in the order written. Any word may
  be a given name but one such as Family, or one that's only listed as a last name or a business.
- A line reads the same with Attn or Attention before it, or MD, PhD, DDS or Esq after it, however
  they're punctuated. A listed name or business with such an office word in it counts as well. After
  "&", "or" or "c/o", the letters are a second person's initials.

**Several names, and other words**

- Each name in a joint line but a bare last name needs its own person, so "J. & J. Okafor" waits if
  there's one J.
- "Julia Okafor & Ruth" could mean Ruth Okafor, and "Julia Okafor & Family" any Okafor. Both may
  also mean someone who isn't listed, and so may "Current Resident", which means everyone.
- Two listed people's names with nothing between them mean both, and may mean a stranger too.
- A listed name, couple or business still counts among other words, as in "Ruth Okafor RN", "To Mr.
  and Mrs. Okafor" or "Julia Okafor c/o Alder Bakery", in a line of up to 20 words. A couple also
  counts in the last 20 words of a longer one. Such a line may also be a stranger's.

**Families, couples and parents**

The form doesn't say who is married or related. So these lines could also mean every adult, if they
fit someone listed. That takes in a lodger as readily as a wife, and never a child with another last
name.

- A line to a family has the word family or household, or is like "The Okafors". A listed business,
  such as "Okafor Family Dental", isn't one.
- A line with Mr. and a woman's title counts, unless two adults fit it as that couple, side by side
  and with any given name that it has. "Mrs. James Okafor" by itself and "Dr. & Mrs. Okafor" don't.
- A typed line to parents, such as "Parents of Maya Okafor", has a listed name and the word parent,
  parents, guardian or guardians. It may also be a stranger's. It doesn't count if it's just listed
  names or a listed business, as "Julia Parent" and "Julia & Tom Parent" may be.

### Choices

- A choice applies on all dates, and belongs to the name that it was made for. It's kept when
  someone is added, removed or edited, and is then like any other.
- A choice to leave a name at the old address is never asked again. A choice to forward it is asked
  again only in these cases, and the question then says that the household has changed:
  - The person it goes with is removed, now stays or no longer fits the name.
  - It would take the mail of someone at home whom the customer wasn't asked about, such as a person
    who was remembered late. That's someone new to the name who is at home on a day when it's
    forwarded, a leaver who now stays, or an unlisted person that it didn't have.
- Edits to dates and addresses keep a choice, even if they leave nothing in doubt. The one exception
  is a leaver who came to fit a forwarded name after it was settled, and whose mail the new dates
  would take while they're at home.
- If an edit changes who a name fits, or who of them is leaving, and leaves nothing in doubt, the
  name goes where its people do, with no star.
- A choice that's out of use is remembered until it's answered again, and comes back if a later edit
  puts its name in doubt and lets it stand. One that was undone never comes back.
- A made-up name that was settled stays while it fits anyone listed, and comes back if it fits
  again. Once the page no longer makes it up, it's read as if it were typed, so it may name someone
  who isn't listed. If its choice is then undone, it's asked again until the next edit to the
  people.

### A leaver's rule, and the card

- A leaver's rule covers a line to one person with their first name or a nickname and a present or
  former last name, written out, in either order. The line may also have any one title, their middle
  name or its initials, their own suffix, and words such as Attn or MD. If they listed no middle
  name, it may have any one initial. It covers only the spacing that they listed.
- A rule leaves out any pair of names, title or middle name that would make a line not that leaver's
  alone. That includes what would spell someone else's name in another spacing, or their business,
  even with an office word. It requires their suffix for each pair of names where only that tells
  them from someone else. With no pair left, they have no rule, and their lines are matched whole.
- The middle name Anne Marie has the initials "A. M.", so a line with just "A." is matched whole.
- Rules follow every edit to the household. No choice or typed line changes one.
- The card gives each rule with that leaver's dates and addresses, and lists whole any forwarded
  line that no rule covers. A listed line outranks a rule.
- A spelling that no rule covers and no sample has is delivered as addressed, as the card says. The
  customer can add it as an envelope, and have it forwarded if it fits a leaver.
- "Deliver as addressed" has each stayer once, with their businesses. Then it has the doubtful lines
  that are never forwarded, and any line that a rule would otherwise catch. If a stayer's own name
  or business is doubtful, its star is there, or a note that it was chosen to be forwarded.
- Each leaver's entry on the application gives their rule, and an opened envelope says whose rule
  covers it, if any.

## Limits

### Where a stayer's mail can go unasked

A name that isn't in doubt offers no choice, so the customer can't keep such a line at home.

- **An ʻokina or a mark like it is taken for a first name's initial.** If ʿAli Kealoha stays, "A.
  Kealoha" goes with Adam. A leaver called ʻIolani gets the sample "ʻ. Kealoha", so "I. Kealoha"
  stays behind unless it's typed in.
- **"Mrs. Robert Okafor" goes with a boy of that name** who has no title ticked, even if his mother
  stays. His rule covers it too, so the sorter forwards it though nobody typed it.
- **One unknown word is taken for part of a leaver's name,** if they listed no middle name. So
  "OKAFOR JAMES ETUX", which means "and wife", is James's alone. If no Tom is listed, "Julia Tom
  Okafor", "Okafor, Julia Tom" and "T. Julia Okafor" are Julia's alone.
- **A nickname is taken as typed.** If a stayer's is "Liz/Beth", "B. Okafor" goes with Bob. If it's
  "Dr. Jim", "Jim Okafor" goes with a Jim.
- **"MR Okafor" goes with a Mr.,** even if Ms. Maya Rose Okafor stays.
- **"Okafor, Lee" goes with Lee Okafor,** even if Tom Lee stays.
- **"Tobias Okafor" goes with a leaver of that name,** even if James Tobias Okafor stays, unless he
  lists Tobias as a nickname.
- **"Mrs. J. Okafor" has her own initial.** So it goes with a daughter Jane, or with a James who has
  no title ticked, even if his wife Ruth stays.
- **"Mrs. James Okafor" goes with an untitled James if no wife is listed,** and his rule covers it.
  A child with no title ticked may also be taken for that Mrs.
- **Any two adults who fit are taken for a couple,** even a son and his sister, and an adult with no
  title ticked fits either half. A wife with her own last name is then overlooked.
- **A comma or slash beside an office word joins nobody,** so "Julia Okafor, Esq" isn't also a Jo
  Esq's, and "Rahman, Julia/Md" goes with Julia even if Md Rahman stays.
- **A comma splits a business's name in two,** as the hint under it warns. "Smith, Jones & Lee"
  becomes two, so a line to just "Smith" is forwarded. Household shows them joined by a comma again.

### Where a choice takes more than it asked about

- **A choice is kept for someone whose name is edited.** If "J. Okafor" is forwarded, and Joseph is
  typed over James's name, it isn't asked again.
- **It's also kept when a person is removed from a line that already had a stranger.** If "Julia,
  Maya & Tom Okafor" is forwarded with Julia, and Maya is removed, she no longer signs for it.
- **A partner who is given the leaver's last name doesn't sign.** If Ann Adeyemi stays, "James & Ann
  Okafor" is said to be for James or someone who isn't listed.
- **"Remove this envelope" doesn't undo its choice.** Typed again, the line still has it.

### Other limits

- **A possessive fits nobody,** so "Maya Okafor's Parents" can't be forwarded.
- **Not every backward line is read that way.** "Dr. Okafor, Maya" is still two people, and the card
  says where a title goes. "Okafor, Julia Brandt" and "Okafor/Julia" still mean every Okafor, and
  "OKAFOR-BRANDT JULIA" fits nobody.
- **A name with an office word in it is read both ways.** "Rahman, Md" and a business called "Okafor
  DDS" could also mean anyone with that last name, so Md Rahman has no rule if another Rahman is
  listed.
- **"Mary Ann & John Okafor" waits,** since Ann could be a stranger's last name, unless Mary listed
  Ann or A. as her middle name.
- **"Julia Okafor" and "Julia A. Okafor" are two people.** So someone who is listed both ways can
  have two addresses on one date.
- **Two people whose names differ only in an accent can't both be listed,** as with Thủy and Thúy
  Nguyễn, unless a middle name or a suffix sets them apart.
- **A last day that isn't a date can turn into "for good".** Save refuses June 31, but pressing
  Staying and then Leaving, or removing an earlier address, empties the field without a word.
- **The card may take two sheets of paper,** as the example's can. The second has no address or page
  number.
- **Rules take longer to work out than envelopes,** once after each edit to the people or reload.
  Ten leavers who each have a nickname and two last names like García de la Cruz take up to 3
  seconds in Chromium on our test machine, and a family of five with such names takes up to half a
  second. A slower computer may take three times as long.

## The proofs in detail

These hold for any household and any day, except where they say otherwise. The proofs cover calls
that finish, and don't rule out a crash. [promises.stet](site/src/rules/promises.stet) is the place
to start reading.

### Proved about reading a line

These take the page's word for which lines fit last name first, and which businesses are the same.

- **A person's own name could mean them,** alone or written whole in a joint line. So could a line
  that's just their business's name, as they listed it.
  - An own name is a present or former last name, by itself or after their first name or nickname
    and any of their middle names, in full or as initials. It may have one of their titles in front,
    and their suffix. Where they listed no middle name, title or suffix, it may have any.
  - It may have an office word in it, as "Md Rahman", "Jo Md" and "Attention Moyo" do.
  - A whole first name, nickname or middle name may be spaced in any way, so long as no piece is a
    title, a suffix or a joining word.
  - A last name has to be split into words as it was listed. A line with its last name first, such
    as "Okafor, Julia", isn't covered.
- **An unlisted name in a typed line is noticed,** wherever it stands among the joined names, and
  the line isn't forwarded without a choice.
  - An unlisted name doesn't start with anyone's first name, nickname or initials, however spaced,
    and isn't just a listed last name or part of one.
  - In a line that fits someone last name first, it has to come after that last name, as Tom does in
    "Okafor, Julia & Tom".
  - The proof leaves out a name such as "T. Julia Okafor", and a line that reads as a listed
    business or a made-up sample. If anyone's name has an office word, it also leaves out every line
    that starts or ends with one.
- **Two kinds of typed line could mean every adult,** if they could mean anyone listed. One has the
  word family or household, where that's in nobody's name. The other has a word for parents and an
  unlisted name, as above, and fits nobody last name first. A listed business is left out of both.
- **A made-up envelope could mean everyone it was made for,** whatever they're called.

### Proved about envelopes, choices and the card

- **Each envelope is in the pigeonhole for its one outcome,** once, and in no other. With no choice,
  it waits just when its people are apart. Whatever was chosen, it's only forwarded to that day's
  address of someone it could mean.
- **A name that could mean someone at home is only forwarded by a choice for that very name.** The
  question listed that person, and if they're staying now, listed them as staying. Someone whose
  name is edited afterward still counts as the same person.
- **A choice isn't asked again except in the cases under [Choices](#choices).**
- **A choice is recorded for its envelope, and changes no other.** So is taking one back. No edit to
  the people adds, erases or changes a recorded choice, or makes two names one. An envelope has no
  answer but the one recorded for its name.
- **None of the envelopes named under [Envelopes](#envelopes) is left out.** No edit to the people
  takes away a typed line, or a name with a recorded choice that could still mean someone listed.
- **Whoever could lose a letter signs for it.** If an envelope that could mean them is ever
  forwarded to where they aren't, it's among those they agree to. Who has to sign, and when a
  request is ready, are as [The form](#the-form) says.
- **One person can't have two forwarding addresses on one date.** A form that's accepted keeps just
  the dates and addresses that were typed, and saving or removing a person changes nobody else.
- **No two people have the same full name, and no name has over 100 characters.** The form refuses
  either, and both are checked again each time someone is saved.
- **A sorter who follows the card sends each envelope where the page does, on every day,** whether
  it's listed, covered by a rule or neither. The card's lists have no envelope twice, and a rule
  stands with just its leaver's dates and addresses. This assumes that the sorter tells apart lines
  as close as "TJ Okafor" and "T. J. Okafor".
- **Start over only erases the form after a yes.**

### Only tested

Every other rule is only tested. These are the ones that stand closest to a proof.

- **Turning text into words and initials.** The proofs start from those. So it's only tested that
  case, accents and marks are read rightly, that a line is rightly cut into office words and the
  rest, and which lines, full names, businesses or addresses are the same.
- **The rest of reading a line,** on examples and on generated households with clashing names. That
  includes finding Maya in "Parents of Maya Okafor" or the Okafors in "The Okafor Family", the last
  name that James borrows in a typed "James & Julia Okafor", and that a line means nobody more than
  it should.
- **That any line a rule covers is its leaver's alone.** Each time a rule is made, it's checked by
  reading its spellings, and that's proved to be how a typed line is read. But one initial stands
  for all that spell no other name, and one way to punctuate a line for the rest. That this is
  enough is tested on generated households with clashing names.
- **That a rule's words say just what it covers,** and that it leaves out no more than it has to.
- **The other samples,** which have a middle name, a suffix, a title with an initial or a couple's
  titles, and the wording of joint ones.
- **When a name with nothing in doubt keeps its choice,** when it has no star, and that a settled
  name goes once it fits nobody. Drawn runs of edits and choices are compared with a plain model.
- **What the form accepts and saves.** That covers which people and typed lines are refused, that
  every name field is measured, how names are tidied, that each typed line is saved, and that a form
  from before choices were kept still has the choices for its envelopes.
- **All that the page draws and its buttons do,** including the draft mark on a request that isn't
  ready, and setting the stayers' names apart on the card.
- **How long a step takes,** and that last names of several words are at most eight times the work.

## The code

    stet test           # runs the tests, which need Chromium. With --scripts, it times the page too
    stet prove          # proves the claims
    stet release        # writes the site to site/dist

- `site/src/rules/` has the rules, as plain types and functions with their claims and tests.
  `proofs/` there has the claims' helpers.
  - `addressee.stet` says whom a line could mean. It begins with the steps of reading, in order, and
    each step has a file in `reader/`.
  - In `reader/`, `reading.stet` says when a stranger is cleared, `listed.stet` cuts people's names
    into words, and `keys.stet` says which lines share an envelope. `must_mean.stet` says what the
    claims about reading cover.
  - `household.stet` has the saved form and its edits, and `choices.stet` says when a choice is
    kept. `samples.stet` makes up the lines, and `envelope.stet` says where one goes on a day.
  - `rule.stet` makes a leaver's rule, with `trial.stet` and `telling_initials.stet`, and
    `card.stet` works out the card.
- `site/src/request.stet` has the state.
- `site/src/views/` has each view, with its styles and page tests.
- `site/src/rules/fixtures.tests` and `site/src/browsing.tests` have what the tests share.
- `test/long_names.mjs` times the built page in Chromium.

It uses Stet's look, tabs, dialogs, tooltips, MultiSelect, avatars and icons. It leaves out
extra/data_table, since the only rows are the fixed lines of a paper form, and toasts, since each
change shows where it's made and a removal asks first.
