# Notes

## Open questions about the spec
None.

## Rules that must always hold
1. Seats go to the highest quotients, compared exactly, with no rounding.
2. A tie that decides who sits is settled by our drawing of lots, never by the program. The order in
   which lists were entered never decides who sits or who is a substitute.
3. Once a lot is taken back, every deciding tie from that step on waits for a new draw, and the lots
   before it stand.
4. Nobody gets two seats. Names that differ only in their spaces, or in the apostrophes and hyphens
   listed below, never both stand.
5. Every replacement names a rule that we supplied, and leaves the number of seats unchanged.
6. Nobody loses a seat unless the minimum needs it or they depart, and a minimum that isn't met is
   reported.
7. A departure changes no seat but the leaver's, and never the election's result. Nobody sits after
   departing.
8. A departure never leaves a seat vacant while somebody is waiting, nor takes the council below the
   minimum while somebody of the group is.
9. A trial changes nothing real until we answer y to adopting it. Then every list gets exactly the votes
   that the trial showed, and nothing else changes, even if lots were entered or taken back in the trial.
10. Neither what we entered nor what something else saved is lost without our being told.

## Other rules that a user would notice

### Seats and the minimum
- An exhausted list's seats go to the next highest quotients of the other lists. A list without votes
  wins no seat, not even one that would stay vacant or that the minimum needs.
- The minimum is entered as a number of seats, and can't be above the council's.
- The first replacement rule takes the group's next candidate from the same list. Failing that, the
  second gives the seat to the highest unused quotient of a list that still has a candidate of the
  group. Under both, the lowest quotients outside the group give way, including gender-diverse members'.
- If the minimum can't be met, the seats stay with their holders, and the result says why.

### Ties and lots
- A tie pauses the count if it changes who sits at that stage, even where its winner then has to give
  way for the minimum, and the final council is the same whoever is drawn.
- One list is drawn for each place at stake. A list with no candidate left takes no part, and one that
  loses keeps that quotient as its highest unused one.
- A level list takes part in a lot over who takes over a seat, even if its candidates of the group are
  elected either way. If it's drawn, it takes that seat and the others draw again.
- A lot that only changes which quotients are used is asked for whether or not anybody departs, and its
  step says that it can decide who moves up. One list is drawn to go first, and the others draw again if
  their order still matters.
- Any lot over who gives way, or gives way first, is drawn before the first replacement, and level
  members give way in the order drawn. If all of them give way and no lot is needed, the steps don't
  mention that tie.
- Where a tie needs no lot, the order of the lists can decide the order of the steps, and who has which
  seat's number.
- A lot is kept when figures change or somebody is removed, and applies whenever the very same tie comes
  up, also in a trial, for another departure or for a substitute. That's a tie with the same thing at
  stake and the same lists in the same order, with the same votes, divisors and number of places. A list
  that's renamed keeps its own lots, and gets no others.
- Taking back a lot or a departure also drops the lots that were kept for other figures, and the question
  says how many go. In a trial, only the trial's lots are taken back.

### Departures and substitutes
- Departures apply in the order recorded, after the count and its replacements. A candidate is waiting
  if their list has votes, and they neither sit nor have departed by then, even if they gave way for
  the minimum. Somebody who holds no seat at their turn just stops waiting. When a member departs:
  1. If the remaining members fall short of the minimum, and anybody of the group is waiting, only the
     group's waiting candidates count. Otherwise all do.
  2. The first of them on the leaver's list takes the seat, with its number.
  3. Failing that, it goes to the highest unused quotient among the lists that have one, and to the
     first of them on that list. A quotient that ever won a seat stays used.
  4. If nobody is waiting, the seat stays vacant. The other seats keep their numbers.
- Lists that are level for a vacated seat always need a lot, and none from the election settles it.
  Until it's entered, the seat is shown as vacant, later departures wait, and neither today's council
  nor the substitutes are shown or printed. A substitute who rests on a kept lot is said to.
- No departure is recorded during a pause, and none is recorded or taken back in a trial. While there
  are departures, the name of their rule can't be blanked.
- Departures are worked out afresh when figures or rules change, or a lot or another departure is taken
  back. One follows its person through renaming and reordering. Removing the person or their list
  removes it, as the question says.

### Trials and adopting
- A trial ends on leaving the Count screen. It applies the same departures as the real election. If it
  would leave more seats vacant, or fewer, it says how many members the council would have.
- A trial can be adopted at any step, also a paused one, unless none of its figures differs from the
  real ones. The question names each list whose votes would change, with both figures, and who would
  gain or lose a seat, or why that can't be said yet. Esc returns to the same step of the trial, and y
  ends the trial at the last step.
- That question goes by the real lots, so it can differ from what the trial says if lots were entered or
  taken back there. It then says that those aren't adopted, and one that really was drawn has to be
  entered again.

### Names and entries
- Nobody can stand on two lists, so namesakes need something to tell them apart, such as a department.
  Invisible characters and the dot of a Turkish i don't make a new name, for a candidate or a list, but
  accents and punctuation do. U+0027, U+0060, U+00B4, U+02BC, U+2018 and U+2019 count as one apostrophe,
  and U+002D, U+2010 to U+2014 and U+2212 as one hyphen. Names are shown as typed.
- The choice of a gender names the candidate, and starts on the present one. Typed letters choose nothing.
- Numbers are typed in digits only.

### The screen and the printed working
- The table of quotients shows the rows around the current step, and which keys reach the others. Going
  to another step returns it to that step's quotient, and so does entering a lot or taking one back.
- The table leaves out the lists' numbers if that makes their names fit whole. The choices of a lot or a
  recount only have a list's number if its name is too long for them. The printed working has whole
  names, and no numbers.
- In a short window, the explanation shrinks to leave the table a row. In about ten rows or fewer
  there's no room for both, and the explanation stays.
- The working of a paused count ends at the tie, with no table of members.
- In the working, the departures have their own step numbers, and a second table of quotients if they
  changed its marks.

### Saving
- Only one window can have an election open. `--print` works beside it.
- A file that can't be understood is refused, and never overwritten. That includes one with a leaver who
  isn't named exactly as on a list or who departs twice, or with departures but no rule for them.
- A failed save is shown, and tried again each second. If it still fails at the end, the election is
  written to standard output.
- Any difference from the bytes that the program last read or wrote counts as an outside change. Quitting
  after one is a failed save, even if nothing was entered.
- A missing election.json is saved again with the next entry or retry, or at the end. A missing folder
  isn't made again, so that's a failed save. A new election with no entry isn't saved.
