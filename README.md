# Mail Forwarding Request

When only part of a family moves, forwarding by last name can take the wrong people's letters. This
post office form tests the instructions on sample envelopes first. It runs in the browser, with no
server. Press **Try it with the Okafor family** to see it filled in.

1. **Household.** List who is leaving and who is staying, with titles, former names, businesses,
   new addresses and dates.
2. **Envelopes.** Drag along the timeline, and watch the samples move between pigeonholes. Open one
   to see why it's there, or add a name from your real mail.
3. **Choices.** Leave each doubtful name at the old address, or forward it with one person.
4. **Application.** Print the application and the sorter's instruction card, which has a rule for
   each leaver.

It's written in Stet, whose pages are experimental, and has been tried only in Chromium. These
commands need Node 22.15 or later, and the tests need Chromium too.

    stet run --watch    # serves it at http://127.0.0.1:8080
    stet test           # runs the tests, and with --scripts also times the built page
    stet prove          # proves the claims
    stet release        # writes the site to site/dist

## Limits

- **A name could "equally" mean someone whenever nothing on the envelope rules them out,** so the
  page errs toward asking. "J. A. Okafor" could mean a James Okafor who listed no middle name.
- **Anyone at the old address on that day counts as staying,** including a leaver who hasn't gone
  yet or has come back. A name that fits leavers at two addresses needs a choice too.
- **A spelling that no rule covers and no sample has is delivered as addressed,** as the card says.
  The customer can add it as an envelope, and have it forwarded if it fits a leaver.
- **A possessive fits nobody,** so "Maya Okafor's Parents" can't be forwarded.
- **A backward line starts with one listed last name.** "Dr. Okafor, Maya" is still two people, and
  the card says where a title goes. "Okafor, Julia Brandt" and "Okafor/Julia" still mean every
  Okafor, and "OKAFOR-BRANDT JULIA" fits nobody.
- **A name with an office word in it is read both ways.** "Rahman, Md" and a business called "Okafor
  DDS" could also mean anyone with that last name, so Md Rahman has no rule if another Rahman is
  listed.
- **A title or a suffix out of place only adds to what a line could mean.** So "James Okafor (Mr.)"
  still waits, since it may be a stranger's, and "John Sr. Smith" goes with John Smith Jr. if no
  other John is listed. No such word is moved past a last name that's an office word, such as Md.
- **A comma or slash beside an office word joins nobody,** so "Julia Okafor, Esq" isn't also a Jo
  Esq's.
- **A forwarded name is asked again when it comes to fit someone new at home,** though other choices
  are kept. Otherwise a person who was remembered late would lose mail unasked.
- **Rules take longer to work out than envelopes,** once after each edit to the people or reload.
  Ten leavers who each have a nickname and two last names like García de la Cruz take 2 to 3
  seconds in Chromium on our test machine, and a family of five with such names takes half a
  second. A slower computer may take three times as long.
- **A given name may be split at any letter,** since case doesn't matter. So "Paul A. Okafor" could
  mean a Paula, and "Lee & Ann Okafor" a LeeAnn. But a first name isn't closed up with a middle
  name, so "LeeAnn Okafor" doesn't mean Lee Ann Okafor if Ann is his middle name.
- **A nickname is taken as typed,** so "Dr. Jim" doesn't make "Jim Okafor" his.
- **A middle name counts by itself only if it's listed as a nickname,** as the form says beside that
  field. Otherwise "Tobias Okafor" goes unasked with a leaver of that name, even if James Tobias
  Okafor stays.
- **"Mrs. J. Okafor" has her own initial.** So it goes unasked with a daughter Jane, or with a James
  who has no title ticked, even if his wife Ruth stays.
- **Ms. and Miss read like Mrs.,** even in "Ms. James Okafor".
- **The form doesn't say who is married or related,** so lines to a family or a couple follow one
  simple rule, given under "How it behaves".
  - It takes in a lodger as readily as a wife, and never a child with another last name.
  - Any two adults who fit are taken for the couple, even a son and his sister, and an adult with no
    title ticked fits either half. A wife with her own last name is then overlooked.
  - It doesn't cover "Mrs. James Okafor" by itself, or "Dr. & Mrs. Okafor". A child with no title
    ticked may still be taken for that Mrs.
- **"Mrs. James Okafor" fits an untitled James alone if no wife is listed,** and goes where he does.
- **"Julia Tom Okafor" has a middle name,** if Julia listed none, and isn't two people.
- **"Mary Ann & John Okafor" waits,** since Ann could be a stranger's last name, unless Mary listed
  Ann or A. as her middle name.
- **A comma splits a business's name in two,** as the hint under it warns.
- **Forwarding has no limit on its dates,** and may start in the past.

## The rules that it keeps

These are proved for any household and any day, except where they say otherwise. The proofs cover
calls that finish, and don't rule out a crash. [promises.stet](site/src/rules/promises.stet) is the
place to start reading.

One gap runs through them: **"could mean" is the page's own reading of a line.** That reading is
proved only as far as "Whom a line could mean" says below. If it overlooks a stayer, their mail can
be forwarded with no choice and no signature. "Limits" above has known cases, and so has
[REVIEWS.md](REVIEWS.md), of whose bugs the one about an ʻokina is still open.

### Whom a line could mean

- **A person's own name could mean them,** alone or written whole in a joint line. So could a line
  that's just their business's name, as they listed it.
  - An own name is a present or former last name, by itself or after their first name or nickname
    and any of their middle names, in full or as initials. It may have one of their titles in front,
    and their suffix. Where they listed no middle name, title or suffix, it may have any.
  - It may have an office word in it, as "Md Rahman", "Jo Md" and "Attention Moyo" do.
  - A whole first name, nickname or middle name may be spaced in any way, as in "Lee Ann" for a
    LeeAnn, so long as no piece is a title, a suffix or a joining word.
  - A last name has to be split into words as it was listed. A line with its last name first, such
    as "Okafor, Julia", isn't covered.
- **An unlisted name in a typed line is noticed,** wherever it stands among the joined names, and
  the line isn't forwarded without a choice.
  - An unlisted name doesn't start with anyone's first name, nickname or initials, however spaced,
    and isn't just a listed last name or part of one.
  - In a line that fits someone last name first, it has to come after that last name, as Tom does in
    "Okafor, Julia & Tom".
  - The proof leaves out a name such as "T. Julia Okafor", and a line that reads as a listed
    business or a made-up sample. If anyone's name has an office word, it also leaves out every line
    that starts or ends with one.
- **A line to parents could mean every adult,** if it could mean anyone listed. This is proved for a
  typed line such as "Parents of Maya Okafor", which has an unlisted name and the word parent,
  parents, guardian or guardians, and fits nobody last name first. Finding Maya in it is only
  tested, and so is "Maya Okafor (Parents)".
- **A typed line with the word family or household could mean every adult,** if it could mean anyone
  listed. The proof leaves out a listed business, and a word that's in someone's name. Finding the
  Okafors in it is only tested, and so are made-up lines, "The Okafors" and "Mr. & Mrs. Okafor".
- **A made-up envelope could mean everyone it was made for,** whatever they're called.

### Envelopes, choices and the card

- **On any day, each envelope has exactly one outcome.** It stays, goes to one address, or waits for
  a choice. Until there's a choice, it waits just when the people it could mean are apart. It's in
  the pigeonhole for that outcome, once, and in no other.
- **A name that could mean someone at home is never forwarded without a choice** to forward that
  very name. The question listed that person, and if they're staying now, listed them as staying.
  Someone whose name is edited afterward still counts as the same person.
- **No envelope is left out.** There's one for each pair of adults and, with two people or more,
  each "The Okafor Family". Each person has one for each business, and for each present or former
  last name after their first name, a nickname, the initial of either, or a title with or without
  the first name. There's one for each typed line. Lines that read the same share one envelope.
- **No edit to the people takes away a typed line,** or a name with a recorded choice that could
  still mean someone listed. That the page saves each line that's typed is only tested.
- **A choice is recorded for its envelope, and changes no other.** So is taking one back.
- **A kept choice is the one that was made for that very name.** Adding, removing or editing someone
  doesn't add, erase or change a recorded choice. An envelope has no answer but the one recorded for
  its name, and no edit makes two names one.
- **A name isn't asked again while its answer can stand.** One that was left at the old address
  never is. Nor is one that was forwarded, so long as:
  - its leaver still fits it, and is still leaving;
  - it names nobody unlisted, or already did when it was settled;
  - the customer was asked about everyone it fits who is at home on a day when it's forwarded, and
    about each stayer as a stayer.
- **Whoever could lose a letter signs for it.** If an envelope that could mean them is ever
  forwarded to where they aren't, it's among those they agree to. Leavers always sign, and a stayer
  only if such a line was chosen to go with someone else.
- **One person can't have two forwarding addresses on one date.** A form that's accepted keeps just
  the dates and addresses that were typed, and saving or removing a person changes nobody else.
- **No two people have the same full name, and no name has over 100 characters.** The form refuses
  either, and both are checked again each time someone is saved. Which full names read the same, and
  that every name field is measured, is only tested.
- **A letter is only forwarded to that day's address of someone it could mean,** whatever was
  chosen.
- **A sorter who follows the card sends each envelope where the page does, on every day,** whether
  it's listed, covered by a rule or neither. The card's lists have no envelope twice, and a rule
  stands with just its leaver's dates and addresses. This assumes that the sorter tells apart lines
  as close as "TJ Okafor" and "T. J. Okafor". Setting the stayers' names apart from the other lines
  that stay is only tested.
- **A request is ready just when** it has an old address, someone is leaving, no new address is the
  old one, and no envelope is in doubt on any day.
- **Start over only erases the form after a yes.**

### What's only tested

- **Turning text into words and initials.** The proofs start from those. So it's only tested that
  case, accents and marks are read rightly, that a line is rightly cut into office words such as
  Attn and MD and the rest, and which lines, businesses or addresses are the same.
- **That any line a rule covers is its leaver's alone.** Each time a rule is made, it's checked by
  reading its spellings, and that's proved to be how a typed line is read. But one initial stands
  for all that spell no other name, and one way to punctuate a line for the rest. That this is
  enough is tested on generated households with clashing names.
- **That a rule's words say just what it covers,** and that it leaves out no more than it has to.
- **The rest of reading a line,** on examples and on generated households with clashing names:
  - a first name that borrows its last name, as James does in a typed "James & Julia Okafor";
  - that each joined name has a person of its own;
  - a name, a couple or a business that stands among other words;
  - a wife named by her husband's name, a run of titles, and Ms. for Mrs.;
  - a title or a suffix that's out of its usual place;
  - a suffix that stands for a whole name, as in "James Okafor Sr. & Jr.";
  - part of a given name that's spaced another way, or a piece such as the Or in "Or Li";
  - run-together initials, half of a last name, and a second name with nothing before it;
  - a present and a former last name together;
  - whom a line to a family or a resident fits, and names that start with "The";
  - a name that's spelled like a title, a suffix or a joining word, or with stops as in "Jo Ph.D.";
  - whom a backward name fits, and a title that's dropped because it fits nobody;
  - that a line means nobody more than it should.
- The samples that have a middle name, a suffix, a title with an initial or a couple's titles, and
  the wording of joint ones.
- When a name with nothing in doubt keeps its choice, as after an edit to dates, and when it has no
  star. Drawn runs of edits and choices are compared with a plain model.
- Saying that the household has changed, and leaving the rest at the old address.
- That a form from before choices were kept still has the choices for its envelopes.
- Adding or refusing a typed line, and that a settled name goes once it fits nobody.
- How long a step takes, and that last names of several words are at most eight times the work.
- Which forms are refused, how their names are tidied, and saving.
- All that the page draws, including the draft mark on a request that isn't ready.

A saved form is checked as it's read, and isn't used if its moves overlap, a name is too long, or
two people share an id or a full name. **Start over** still erases it.

## How it behaves

- Case, accents and punctuation don't matter in names or addresses, and nor does a business's
  Inc., LLC, LLP, Ltd., Co. or Corp., short or spelled out. But a comma, semicolon, slash, plus,
  "c/o" or "care of" joins two names as "&" does, so "J/R Okafor" and "J. R. Okafor" get separate
  envelopes. So do "Okafor, J.", "Okafor J." and "Okafor/J." Each has its own choice, even if they
  mean the same people.
- "James Okafor, Jr." is one name. "James Okafor Sr. & Jr." and "James Okafor & Jr." are two.
- A middle name that's just "N/A", "None" or "NMN" is saved as none, but "Na" and "N. A." are kept.
  A first name is refused if it begins with a title and has more words, as "Dr. James" does. Both
  happen as a person is saved, so a form that's already in the tab keeps such names until then.
- Each name, nickname, former name and business name may have 100 characters, once it's tidied. A
  typed line may have 200, though a longer one that's already saved is kept.
- Two people have the same full name if it has the same words, whichever fields they were typed in.
  Any other names are two people, even "Julia Okafor" and "Julia A. Okafor".
- Titles and joining words are read in English. Everyone needs a first name and a last name.
- Ms., Mrs. and Miss are read as one title, as are Dr. and Prof. Mr. rules out only someone listed
  with a woman's title, and the reverse. Any other title rules out those who listed theirs without
  it.
- If a name with its first name written out fits nobody only because of Dr., Prof., Rev. or Mx.,
  it's read without that title. So "Rev. James Okafor" is James's, and "Rev. J. Okafor" isn't.
- A line reads the same with Attn or Attention before it, or MD, PhD, DDS or Esq after it, however
  they're punctuated. A listed name or business with such an office word in it counts as well. After
  "&", "or" or "c/o", the letters are a second person's initials.
- A listed last name and then only given names or initials is also read last name first, as in
  "OKAFOR JULIA A", "Okafor, Mrs. James" or "SMITH JOHN JR". If that fits someone, a comma after the
  last name is ignored. The line still means anyone whom it fits in the order written. Any word may
  be a given name but one such as Family, or one that's only listed as a last name or a business.
- A line with a title or a suffix after a listed first name or any initial also means whoever it
  would with that word in its usual place, as "Okafor, James (Mrs.)" and "John Sr. Smith" do.
  Senior, Junior, 2nd, 3rd and 4th count as suffixes there.
- Mr. beside a woman's title, in either order, reads as if "&" stood between them. Any other run of
  titles could mean anyone whom the line would fit with just one of them, and a title is only
  dropped from it if that's nobody.
- A given name or initial that two titles share rules out neither, so "Mr. and Mrs. J. Okafor" could
  also mean whoever "Mrs. Okafor" could. "Mrs. James Okafor" could mean them and James, if he's an
  adult with no woman's title ticked. In both, if "Mrs. Okafor" fits nobody, she is someone who
  isn't listed.
- "JA Okafor" means everyone whom "J. A. Okafor" could, if those are a listed Okafor's initials.
  Other letters are read as a name, and ones that spell a title, such as "MR", as that title.
- A first name, nickname or middle name could mean its owner with its parts apart, hyphenated or
  closed up. So could middle initials, as in "John PG Smith". A rule leaves out what would spell
  someone else's name in that way, and covers only the spacing that its leaver listed.
- Half of a double last name could mean its owner. Nicknames count only if they're listed.
- A present and a former last name together could mean their owner in either order, as in "J.
  Okafor-Brandt" or "Mrs. Brandt-Okafor". With no given name, the line may also be a stranger's.
- Every pair of adults gets a joint envelope. An unlisted name in a joint line counts as staying.
  Each name but a bare last name needs its own person, so "J. & J. Okafor" waits if there's one J.
- A line to a family that fits someone listed could also mean every adult. That's one with the word
  family or household, or one like "The Okafors", but not a business such as "Okafor Family Dental"
  that's listed. So could a line with Mr. and a woman's title, unless two adults fit it as that
  couple, side by side and with any given name that it has.
- "Julia Okafor & Ruth" could mean Ruth Okafor, and "Julia Okafor & Family" any Okafor. Both may
  also mean someone who isn't listed, and so may "Current Resident", which means everyone.
- A name may also be a stranger's if more than an initial comes before the first name, or if it has
  two given names that its owner didn't list. So "To Julia Okafor" and "Julia Mary Anne Okafor"
  wait, as "Tom Smith Julia Okafor" does.
- "Parents of Maya Okafor" could mean Maya, any adult or someone who isn't listed. So could any
  typed line with a listed name and the word parent, parents, guardian or guardians, unless it's
  just listed names or a listed business, as "Julia Parent" and "Julia & Tom Parent" may be.
- Two listed people's names with nothing between them mean both, and may mean a stranger too.
- A listed name, couple or business still counts among other words, as in "Ruth Okafor RN", "To Mr.
  and Mrs. Okafor" or "Julia Okafor c/o Alder Bakery", in a line of up to 20 words. A couple also
  counts in the last 20 words of a longer one. Such a line may also be a stranger's.
- Someone may be called Or, Ii or Rev. A typed line for them may also be taken for a stranger's.
- A move includes its first and last days. Outside them, mail goes to the old address.
- Leavers sign the application, and so does a stayer whose mail a choice could take. A parent or
  guardian signs for anyone under 18.
- The counter's computer may be shared, so the form is kept in the tab's session storage. It
  outlasts a reload, a new tab doesn't see it, and **Start over** erases it. A person's details are
  kept once they're saved.

### Choices, when the household is corrected

- A choice applies on all dates, and belongs to the name that it was made for. It's kept when
  someone is added, removed or edited, and is then like any other.
- A typed line stays until it's removed. While a sample reads the same, they share its envelope, and
  **Remove this envelope** appears only once that sample is gone.
- A made-up name that was settled stays while it fits anyone listed, and comes back if it fits
  again. Once the page no longer makes it up, it's read as if it were typed, so it may name someone
  who isn't listed. If its choice is then undone, it's asked again until the next edit to the
  people.
- A choice to leave a name at the old address always stands. A choice to forward it is asked again
  if the person it goes with is removed, now stays or no longer fits the name.
- It's also asked again if it would take the mail of someone at home whom the customer wasn't asked
  about, since that's never done without a choice. That's someone new to the name who is at home on
  a day when it's forwarded, a leaver who now stays, or an unlisted person that it didn't have.
- A question that's asked again says that the household has changed since it was settled.
- If an edit changes who a name fits, or who of them is leaving, and leaves nothing in doubt, the
  name goes where its people do, with no star.
- A choice that's out of use is remembered until it's answered again, and comes back if a later edit
  puts its name in doubt and lets it stand. One that was undone never comes back.
- Edits to dates and addresses keep a choice, even if they leave nothing in doubt. The one exception
  is a leaver who came to fit a forwarded name after it was settled, and whose mail the new dates
  would take while they're at home.

### Rules and the card

- A leaver's rule covers a line to one person with their first name or a nickname and a present or
  former last name, written out, in either order. The line may also have any one title, their middle
  name or its initials, their own suffix, and words such as Attn or MD. If they listed no middle
  name, it may have any one initial.
- A rule leaves out any pair of names, title or middle name that would make a line not that leaver's
  alone. It requires their suffix for each pair of names where only that tells them from someone
  else. With no pair of names left, they have no rule, and their lines are matched whole.
- The middle name Anne Marie has the initials "A. M.", so a line with just "A." is matched whole.
- What would spell someone else's business, even with an office word, is left out of a rule too.
- Rules follow every edit to the household. No choice or typed line changes one.
- The card gives each rule with that leaver's dates and addresses, and lists whole any forwarded
  line that no rule covers. A listed line outranks a rule.
- "Deliver as addressed" has each stayer once, with their businesses. Then it has the doubtful lines
  that are never forwarded, and any line that a rule would otherwise catch. If a stayer's own name
  or business is doubtful, its star is there, or a note that it was chosen to be forwarded.
- Each leaver's entry on the application gives their rule, and an opened envelope says whose rule
  covers it, if any.

## The code

- `site/src/rules/` has the rules, as plain types and functions with their claims and tests.
  `must_mean.stet` says what the claims about reading cover, and `proofs/` has their helpers.
  `rule.stet` and `trial.stet` make a leaver's rule, and `choices.stet` says when a choice is kept.
  `addressee.stet` and its parts read a line, against names that `listed.stet` has cut into words.
- `site/src/request.stet` has the state.
- `site/src/views/` has each view, with its styles and page tests.
- `test/long_names.mjs` times the built page in Chromium.

It uses Stet's look, tabs, dialogs, tooltips, MultiSelect, avatars and icons. It leaves out
extra/data_table, since the only rows are the fixed lines of a paper form, and toasts, since each
change shows where it's made and a removal asks first.
