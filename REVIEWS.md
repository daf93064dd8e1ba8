# Reviews

## 2027-01-08, of b6a8973

I drove the built page in Chromium, by keyboard and mouse. I tried about 90 typed lines, edits after
choices, removing and retyping a line, bad dates, a saved form that was cut short, full storage, and
20 people with lines near 200 characters (no step took over 3 seconds). I also drew 60 households,
made random choices and edits, and had a separate script follow the card's printed words. It agreed
with the pigeonholes on 8 days around the moves, the signatures were right, and no choice turned
into another. I didn't look at the page on paper.

### Bugs

**1. A correction makes a settled name vanish with its choice, even if the customer typed it in.**

- Input: load the example, and type "James & Julia Okafor" under "Try a name from your real mail".
  Forward it with Julia, and leave the rest at the old address. Edit Julia so that her last name is
  Brandt, with Okafor as a former one. Leave the two new names at the old address.
- Right: it still fits James and Julia, so it's still forwarded with her, has its star on the card,
  and is on the application for James to sign. The ticket keeps a choice through adding, removing
  and editing, "for typed lines as well as made-up ones". README.md says so too, and promises an
  envelope for each typed line.
- Seen: it's gone from Envelopes, Choices, the application and the card, and nothing says so. The
  request is "Ready to sign", and the sorter would leave that mail with James. Typing the line again
  shows it as forwarded with Julia.
- Also, with nothing typed: forward "Mr. & Mrs. Okafor" with Julia, and remove James or untick his
  Mr. The name vanishes in the same way, though it still fits Julia, Maya and Milo.

**2. A stayer's first name or nickname, written in two parts, is forwarded unasked.**

- Input: Lee Okafor (Mr.) leaves, and LeeAnn Okafor (Ms.) stays. Type "Lee Ann Okafor" or "Lee-Ann
  Okafor". Likewise "Xiao-Ming Wang", if Xiao Wang leaves and Xiaoming Wang stays.
- Right: it waits for a choice. It's the stayer's own name, and SPEC.md never forwards a name that
  could equally mean someone staying. README.md says that punctuation doesn't matter in names.
- Seen: "It fits only Lee Okafor (leaving)." It's under Forward on the card, with no star and no way
  to choose otherwise.
- Also, with nothing typed: Tina Jane Okafor leaves, and Thomas Lee Okafor, nicknamed TJ, stays. The
  sample "TJ Okafor" waits, but "T. J. Okafor" goes with Tina unasked. If the first is left at the
  old address, the card sends the two different ways, and says that punctuation doesn't matter.

**3. A title at the end of a backward line sends a stayer's mail to the leaver.**

- Input: Julia Okafor (Mrs.) leaves, and James Tobias Okafor (Mr.) stays. Type "Okafor, J. (Mr.)" or
  "OKAFOR J MR".
- Right: it stays or waits, since it's plainly James's. "Okafor, Mr. J." fits only him, and
  README.md says that Mr. rules out someone listed with a woman's title.
- Seen: "It fits only Julia Okafor (leaving)." It's under Forward on the card, with no star and no
  way to choose otherwise.
- Also: James (Mr.) leaves, and Ruth (Mrs.) stays. "Okafor, Mrs. James" waits, but "Okafor, James
  (Mrs.)" goes with James unasked.

### For the owner to decide

I saw each of these. They look deliberate, or could be, and most are in README.md.

- **Mail that may be a stayer's goes unasked,** and a name that isn't in doubt offers no choice:
  - "Mr. & Mrs. James Okafor" and "The Okafor Family", if James leaves with a child who has no
    title ticked, and his wife Mrs. Ruth Adeyemi stays. The child is taken for the Mrs.
  - "Mrs. J. Okafor", if James has no title ticked and his wife Ruth stays. If no wife is listed,
    his rule covers "Mrs. James Okafor".
  - "Tobias Okafor", with a leaver of that name, if James Tobias Okafor stays.
  - "B. Okafor" with Bob, if a stayer's nickname was typed as "Liz/Beth", and "Jim Okafor" with Jim,
    if it was typed as "Dr. Jim".
  - "MR Okafor" with Mr. James, if Ms. Maya Rose Okafor stays.
  - "Rahman, Julia/Md" with Julia, if Md Rahman stays, and "Okafor, Lee" with Lee, if Tom Lee stays.
  - "Okafor, Julia Tom", "T. Julia Okafor" and "OKAFOR JAMES ETUX" (and wife), each as one person's.
- **A business typed as "Smith, Jones & Lee" becomes two,** so a line to just "Smith" is forwarded.
  The person's card under Household joins them with a comma again, which hides the split.
- **One person who is listed as "Julia Okafor" and as "Julia A. Okafor"** can have two addresses on
  one date.
- **A choice to forward is asked again more often than the ticket says.** Forward "The Okafor
  Family" with Julia, and change Maya to staying. It's asked again, though Julia still leaves.
- **It's also kept where the customer wasn't asked about that stayer.** Forward "J. Okafor" with
  Julia, and type Joseph over James's name. Or forward "Julia, Maya & Tom Okafor" with Julia, and
  remove Maya, who then counts as staying and no longer signs.
- **"Remove this envelope" doesn't undo its choice.** Typed again, the line is already forwarded.

## 2027-01-08, of 0bddc22, a second look

The code is the same as above, so those bugs stand and aren't repeated. I drove the built page in
Chromium, where that review didn't look. I tried about 2,000 spellings of a stayer's name in 27
households with a close namesake, suffixes, names in several scripts, lines that share an envelope,
and the time taken by last names of several words. I also tried half-typed dates and nicknames, three
time zones and browser languages, a phone's width, and printing. 120 drawn households with odd
characters and reserved words for names caused no panic.

### Bugs

**1. A stayer's suffix is taken for the leaver's middle name, and the mail is forwarded unasked.**

- Input: John Smith Jr. leaves, with no middle name listed, and John Paul Smith Sr. stays. Type "John
  Sr. Smith" or "Smith, John Senior". Likewise "John III Smith" or "Smith, John 3rd", if the stayer
  is John Paul Smith III.
- Right: it stays or waits, since it's plainly the stayer's, and SPEC.md never forwards such a name
  without a choice. "Smith, John Sr." stays, and "John Smith Senior" waits.
- Seen: "It fits only John Smith Jr. (leaving)." It's under Forward on the card, with no star, no
  way to choose otherwise and no signature from the stayer.
- Also: "Smith, John Sr. P." waits, but its question leaves the father out, and he doesn't sign if
  it's forwarded.

**2. A stayer's own full name is forwarded unasked if their middle names are closed up.**

- Input: Mary Smith leaves, and Mary Smith with the middle name Jo-Ann stays. Type "Mary JoAnn
  Smith". Likewise "John PG Smith", if John Smith leaves and John Paul George Smith stays.
- Right: it waits, as "Mary Jo-Ann Smith" and "John P.G. Smith" do. README.md says that punctuation
  doesn't matter in names. This is near bug 2 above, but is the other way round, and in a middle name.
- Seen: "It fits only Mary Smith (leaving)." The card has "Mary JoAnn Smith" under Forward with no
  star, and "Mary Jo-Ann Smith" under Deliver as addressed.

**3. The page says that a typed line is forwarded, but the card leaves it at the old address.**

- Input: Julia Okafor-Brandt leaves, and James Adeyemi stays. Type "Julia Okafor/Brandt". Or load the
  example, and type "Julia, Brandt".
- Right: the card lists the line, or has a rule that covers it. The last ticket says that a sorter
  who follows the card sends each envelope where the page does. README.md says that a spelling which
  no rule covers can be added as an envelope, and forwarded.
- Seen: the envelope for "Julia Okafor-Brandt" opens, with "The rule for Julia Okafor-Brandt covers
  it" and "Forwarded to 8 Harbor Row". The typed line isn't saved, and can't be added. The card says
  that a slash or any other comma "means two people", and that a rule covers a line to one person, so
  the sorter delivers it as addressed. A test asks for the shared envelope for "Julia, Brandt", but
  doesn't look at the card.

**4. With last names of several words, the page freezes at each envelope, and for up to a minute.**

- Input: María del Carmen (first name) López de la Fuente leaves. She is Mrs., formerly López de la
  Cruz, and nicknamed Carmen and Mamen. Ana Sofía (Sofi) and María José (Majo, under 18) de la Cruz
  López leave with her. Juan Carlos de la Cruz López and Mr. José Luis (Pepe) de la Cruz García stay.
  Open "Carmen López de la Fuente", press Done, and open it again.
- Right: it opens at once. README.md says that rules are worked out "once after each edit to the
  people", in about 3 seconds for ten leavers with four pairs of names each.
- Seen: the page freezes for 5 to 9 seconds on each opening, with no edit between. Typing "López de
  la Fuente, Carmen" took 8 seconds, and then the same without its comma took 21.
- Also, at README.md's own size: María Elena, José Luis, Ana Sofía, Juan Carlos, Rosa María, Luis
  Miguel, Carmen, Pedro, Isabel and Francisco leave, and Teresa stays. Each has one nickname, and is
  García de la Cruz, formerly López de la Fuente. Opening Application took 51 and 63 seconds in two
  tries, against 1 or 2 with one-word names. The ticket accepts the time for ten leavers, but
  README.md gave it as 3 seconds.

**5. A first name that starts with an ʻokina gets that mark for its initial.**

- Input: ʻIolani Kealoha (Ms., with U+02BB first) leaves, and Mark Kealoha (Mr.) stays.
- Right: there's a sample "I. Kealoha", which is forwarded. README.md gives each person an envelope
  with their initial, and the page already passes over a plain apostrophe, as in "'Ana".
- Seen: the samples are "ʻ. Kealoha" and "Ms. ʻ. Kealoha", and both are printed on the card. The first
  has to be settled, as if it were a bare last name. Neither "I. Kealoha" nor "Ms. I. Kealoha" is on
  the card, so that mail stays behind unless the customer types it in.
- Also: if ʿAli Kealoha (U+02BF) stays and Adam Kealoha leaves, the sample "A. Kealoha" goes with
  Adam unasked.

### For the owner to decide

I saw each of these too.

- **"Mrs. Robert Okafor" goes unasked with a boy,** if Robert is under 18 with no title ticked, and
  his mother Mrs. Ruth Okafor stays. It's her mail if he's named after a father who isn't listed. The
  boy's rule takes "any one title", so the sorter forwards it even if nobody typed it.
- **A partner who is given the leaver's last name doesn't sign.** If James Okafor leaves and Ann
  Adeyemi stays, "James & Ann Okafor" is said to be for James or "someone who isn't listed". It can
  be forwarded without her signature.
- **A choice also settles a line that differs by a joining mark.** In the example, forward "Julia
  James Okafor" with Julia. "Julia/James Okafor" then shows as forwarded too, though the card has only
  the first.
- **Two people whose names differ only in an accent can't both be listed,** as with Thủy and Thúy
  Nguyễn, unless one is given a middle name or a suffix that sets them apart.
- **The example's card takes two sheets of Letter paper,** with "J. Okafor" and "The Okafor Family"
  forwarded. All of "Deliver as addressed" is on the second, which has no address or page number.
- **A last day that isn't a date can turn into "for good".** Save refuses June 31, but pressing
  Staying and then Leaving, or removing an earlier address, empties the field without a word.
