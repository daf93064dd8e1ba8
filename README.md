# Mail Forwarding Request

When only part of a family moves, forwarding by last name can take the wrong people's letters. This
post office form tests the instructions on sample envelopes first. It runs in the browser, with no
server. Press **Try it with the Okafor family** to see it filled in.

1. **Household.** List who is leaving and who is staying, with titles, former names, businesses,
   new addresses and dates.
2. **Envelopes.** Drag along the timeline, and watch the samples move between pigeonholes. Open one
   to see why it's there, or add a name from your real mail.
3. **Choices.** Leave each doubtful name at the old address, or forward it with one person.
4. **Application.** Print the application and the sorter's instruction card.

It's written in Stet, whose pages are experimental, and has been tried only in Chromium. These
commands need Node 22.15 or later, and the tests need Chromium too.

    stet run --watch    # serves it at http://127.0.0.1:8080
    stet test           # runs the tests
    stet prove          # proves the claims
    stet release        # writes the site to site/dist

## Open questions

The brief leaves these open. This is what the page does today.

- **When could a name "equally" mean someone?** Whenever nothing on the envelope rules them out, so
  the page errs toward asking. "J. A. Okafor" could mean a James Okafor who listed no middle name.
- **Who counts as staying?** Anyone at the old address on that day, including a leaver who hasn't
  gone yet or has come back. A name that fits leavers at two addresses needs a choice too.
- **What about a spelling that no sample has?** The card says to deliver it as addressed. The
  customer can put it on the card by adding it as an envelope.
- **Is "Ms. James Okafor" read like "Mrs. James Okafor"?** Yes, and so is Miss, since the three are
  one title here.
- **What if James has no title ticked, and no wife is listed?** "Mrs. Okafor" then fits James, so
  "Mrs. James Okafor" and "Mr. and Mrs. James Okafor" fit only him, and go where he does.
- **How long may forwarding last?** There's no limit, and it may start in the past.

## The rules that it keeps

These are proved for any household and any day. The proofs cover calls that finish, and don't rule
out a crash. [promises.stet](site/src/rules/promises.stet) is the place to start reading.

- **On any day, each envelope has exactly one outcome.** It stays, goes to one address, or waits for
  a choice. Until there's a choice, it waits just when the people it could mean are apart. Putting
  it in the matching pigeonhole, and merging samples that read the same, are only tested.
- **A name that could mean someone at home is never forwarded without a choice** to forward that
  very name, made with that person among those it could mean. Reading a name to find who it could
  mean is only tested, on examples and on generated households with clashing names.
- **One person can't have two forwarding addresses on one date.** Someone who is listed twice counts
  as two people, whose shared names need choices.
- **A letter is only forwarded to that day's address of someone it could mean,** whatever was chosen.
- **The dates and addresses worked out for a name on the card match its outcome on every day.**
  Grouping the names under those instructions is only tested.
- **A request that's ready leaves no sample in doubt on any day.** That the page marks any other
  request as a draft is only tested.

Making the samples, checking a person's form, saving, and all that the page draws are only tested.

## How it behaves

- Case, accents and punctuation don't matter in names or addresses, and nor does "Inc." or "LLC".
  But a comma, semicolon, slash or plus joins two names as "&" does, so "J/R Okafor" and "J. R.
  Okafor" get separate envelopes if they could mean different people.
- Titles and joining words are read in English. Everyone needs a first name and a last name.
- Ms., Mrs. and Miss are read as one title, as are Dr. and Prof. Mr. rules out only someone listed
  with a woman's title, and the reverse. Any other title rules out those who listed theirs without it.
- Mr. beside a woman's title, in either order, reads as if "&" stood between them. Any other run of
  titles could mean anyone whom the line would fit with just one of them.
- A given name or initial that two titles share rules out neither, so "Mr. and Mrs. J. Okafor" could
  also mean whoever "Mrs. Okafor" could. "Mrs. James Okafor" could mean them and James, if he's an
  adult with no woman's title ticked. In both, if "Mrs. Okafor" fits nobody, she is someone who
  isn't listed.
- "Mrs. J. Okafor" alone is read as her own initial, so it doesn't find a wife by her husband's.
- "JA Okafor" means everyone whom "J. A. Okafor" could, if those are a listed Okafor's initials.
  Other letters are read as a name, and ones that spell a title, such as "MR", as that title.
- Half of a double last name could mean its owner. Nicknames count only if they're listed.
- Every pair of adults gets a joint envelope. An unlisted name in a joint line counts as staying.
- A choice applies on all dates, and outlasts edits to dates and addresses. It's asked again if the
  name comes to fit different people, or if one of them changes between leaving and staying.
- A move includes its first and last days. Outside them, mail goes to the old address.
- Leavers sign the application, and so does a stayer whose mail a choice could take. A parent or
  guardian signs for anyone under 18.
- The counter's computer may be shared, so the form is kept in the tab's session storage. It
  outlasts a reload, a new tab doesn't see it, and **Start over** erases it. A person's details are
  kept once they're saved.

## The code

- `site/src/rules/` has the rules, as plain types and functions with their claims and tests.
- `site/src/request.stet` has the state.
- `site/src/views/` has each view, with its styles and page tests.

It uses Stet's look, tabs, dialogs, tooltips, MultiSelect, avatars and icons. It leaves out
extra/data_table, since the only rows are the fixed lines of a paper form, and toasts, since each
change shows where it's made and a removal asks first.
