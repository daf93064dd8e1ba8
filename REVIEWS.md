# Reviews

## 2027-01-08, of b6a8973

I drove the built page in Chromium, by keyboard and mouse. I tried about 90 typed lines, edits after
choices, removing and retyping a line, bad dates, a saved form that was cut short, full storage, and
20 people with lines near 200 characters (no step took over 3 seconds). I also drew 60 households,
made random choices and edits, and had a separate script follow the card's printed words. It agreed
with the pigeonholes on 8 days around the moves, the signatures were right, and no choice turned
into another. I didn't look at the page on paper.

### Bugs

**1. A correction makes a settled name vanish with its choice, even if the customer typed it in.**

- Input: load the example, and type "James & Julia Okafor" under "Try a name from your real mail".
  Forward it with Julia, and leave the rest at the old address. Edit Julia so that her last name is
  Brandt, with Okafor as a former one. Leave the two new names at the old address.
- Right: it still fits James and Julia, so it's still forwarded with her, has its star on the card,
  and is on the application for James to sign. The ticket keeps a choice through adding, removing
  and editing, "for typed lines as well as made-up ones". README.md says so too, and promises an
  envelope for each typed line.
- Seen: it's gone from Envelopes, Choices, the application and the card, and nothing says so. The
  request is "Ready to sign", and the sorter would leave that mail with James. Typing the line again
  shows it as forwarded with Julia.
- Also, with nothing typed: forward "Mr. & Mrs. Okafor" with Julia, and remove James or untick his
  Mr. The name vanishes in the same way, though it still fits Julia, Maya and Milo.

**2. A stayer's first name or nickname, written in two parts, is forwarded unasked.**

- Input: Lee Okafor (Mr.) leaves, and LeeAnn Okafor (Ms.) stays. Type "Lee Ann Okafor" or "Lee-Ann
  Okafor". Likewise "Xiao-Ming Wang", if Xiao Wang leaves and Xiaoming Wang stays.
- Right: it waits for a choice. It's the stayer's own name, and SPEC.md never forwards a name that
  could equally mean someone staying. README.md says that punctuation doesn't matter in names.
- Seen: "It fits only Lee Okafor (leaving)." It's under Forward on the card, with no star and no way
  to choose otherwise.
- Also, with nothing typed: Tina Jane Okafor leaves, and Thomas Lee Okafor, nicknamed TJ, stays. The
  sample "TJ Okafor" waits, but "T. J. Okafor" goes with Tina unasked. If the first is left at the
  old address, the card sends the two different ways, and says that punctuation doesn't matter.

**3. A title at the end of a backward line sends a stayer's mail to the leaver.**

- Input: Julia Okafor (Mrs.) leaves, and James Tobias Okafor (Mr.) stays. Type "Okafor, J. (Mr.)" or
  "OKAFOR J MR".
- Right: it stays or waits, since it's plainly James's. "Okafor, Mr. J." fits only him, and
  README.md says that Mr. rules out someone listed with a woman's title.
- Seen: "It fits only Julia Okafor (leaving)." It's under Forward on the card, with no star and no
  way to choose otherwise.
- Also: James (Mr.) leaves, and Ruth (Mrs.) stays. "Okafor, Mrs. James" waits, but "Okafor, James
  (Mrs.)" goes with James unasked.

### For the owner to decide

I saw each of these. They look deliberate, or could be, and most are in README.md.

- **Mail that may be a stayer's goes unasked,** and a name that isn't in doubt offers no choice:
  - "Mr. & Mrs. James Okafor" and "The Okafor Family", if James leaves with a child who has no
    title ticked, and his wife Mrs. Ruth Adeyemi stays. The child is taken for the Mrs.
  - "Mrs. J. Okafor", if James has no title ticked and his wife Ruth stays. If no wife is listed,
    his rule covers "Mrs. James Okafor".
  - "Tobias Okafor", with a leaver of that name, if James Tobias Okafor stays.
  - "B. Okafor" with Bob, if a stayer's nickname was typed as "Liz/Beth", and "Jim Okafor" with Jim,
    if it was typed as "Dr. Jim".
  - "MR Okafor" with Mr. James, if Ms. Maya Rose Okafor stays.
  - "Rahman, Julia/Md" with Julia, if Md Rahman stays, and "Okafor, Lee" with Lee, if Tom Lee stays.
  - "Okafor, Julia Tom", "T. Julia Okafor" and "OKAFOR JAMES ETUX" (and wife), each as one person's.
- **A business typed as "Smith, Jones & Lee" becomes two,** so a line to just "Smith" is forwarded.
  The person's card under Household joins them with a comma again, which hides the split.
- **One person who is listed as "Julia Okafor" and as "Julia A. Okafor"** can have two addresses on
  one date.
- **A choice to forward is asked again more often than the ticket says.** Forward "The Okafor
  Family" with Julia, and change Maya to staying. It's asked again, though Julia still leaves.
- **It's also kept where the customer wasn't asked about that stayer.** Forward "J. Okafor" with
  Julia, and type Joseph over James's name. Or forward "Julia, Maya & Tom Okafor" with Julia, and
  remove Maya, who then counts as staying and no longer signs.
- **"Remove this envelope" doesn't undo its choice.** Typed again, the line is already forwarded.
