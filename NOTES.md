# Notes

## Open questions about the spec
None.

## Rules that must always hold
1. Seats go to the highest quotients, compared exactly, with no rounding.
2. A tie that decides who sits is settled by our drawing of lots, never by the program.
3. Nobody gets two seats.
4. Every replacement names a rule that we supplied, and leaves the number of seats unchanged.
5. Nobody loses a seat unless the minimum needs it or they depart, and a minimum that isn't met is
   reported.
6. Trying a recount figure never changes the real figures, lots or departures. Adopting it changes
   only the figures.
7. Neither what we entered nor what something else saved is lost without our being told.
8. Once a lot is taken back, every deciding tie from that step on waits for a new draw, and the lots
   before it stand.
9. Names that differ only in their spaces, or in the apostrophes and hyphens listed below, never both
   stand.
10. A departure changes no seat but the leaver's, and never the election's result.
11. Nobody sits after departing.
12. A departure never leaves a seat vacant while somebody is waiting, nor takes the council below the
    minimum while somebody of the group is.
13. After adopting a trial, each list's real votes are exactly those that the trial showed.
14. Nothing is adopted until we answer y, and then all of the figures are, never only some.
15. Lots that were entered or taken back in a trial are never adopted.
16. The order in which lists were entered never decides who sits or who is a substitute.

## Other rules that a user would notice
- A committee can supply two replacement rules, and each applies only once the committee has named
  it. The first takes the group's next candidate from the same list. Failing that, the second gives
  the seat to the highest unused quotient of a list that still has a candidate of the group. Under
  both, those outside the group who hold the lowest quotients give way.
- If the minimum can't be met, the seats stay with their holders, and the result says that it isn't
  met, and why.
- An exhausted list's seats go to the next highest quotients of the other lists. They stay vacant
  only when no list can fill them.
- A list without votes wins no seat, not even one that would stay vacant or that the minimum needs.
- The committee enters the minimum as a number of seats. It isn't worked out from the workforce, and
  can't be above the number of seats.
- Everybody who isn't in the smaller group can be replaced, including gender-diverse members.
- A tie pauses the count if it changes who sits at that stage, even where its winner then has to
  give way for the minimum, and the final council is the same whoever is drawn.
- A level list takes part in a lot over who takes over a seat, even if its candidates of the group
  are elected either way. If it's drawn, it takes that seat and the others draw again.
- A list with no candidate left takes no part in a lot. One that loses a lot keeps that quotient
  as its highest unused one.
- If several places are at stake in a tie, one list is drawn for each.
- A tie over who gives way first, or who takes over a seat, also pauses the count if it can change which
  quotients are used, whether or not anybody departs. Its step says that it can decide who moves up.
  One list is drawn to go first, and the others draw again if their order still matters. README.md
  says when such a lot may be needless.
- Any lot over who gives way, or gives way first, is drawn before the first replacement, and level
  members give way in the order drawn. If all of them give way and no lot is needed, the steps don't
  mention that tie.
- Where a tie needs no lot, the order of the lists can decide the order of the steps, and who has which
  seat's number.
- A lot is kept, and applies whenever the very same tie comes up, also in a trial: the same lists in
  the same order, with the same votes, divisors and number of places. If any of those changes, it
  has to be entered again. A list that's renamed keeps its own lots, and gets no others.
- Taking back a lot keeps only the lots that the count on the screen used before it. Those kept for
  ties that don't come up with today's figures go too, and the question says how many others go. In
  a trial, only the trial's lots are taken back. Changing a figure keeps every lot.
- Departures apply in the order recorded, after the count and its replacements. A candidate is waiting
  if their list has votes, and they neither sit nor have departed by then, even if they gave way for
  the minimum. Somebody who holds no seat at their turn just stops waiting. When a member departs:
  1. If the remaining members fall short of the minimum, and anybody of the group is waiting, only the
     group's waiting candidates count. Otherwise all do.
  2. The first of them on the leaver's list takes the seat, with its number.
  3. Failing that, it goes to the highest unused quotient among the lists that have one, and to the
     first of them on that list. A quotient that ever won a seat stays used.
  4. If nobody is waiting, the seat stays vacant. The other seats keep their numbers.
- Lists that are level for a vacated seat always need a lot, and none from the election settles it.
  Until it's entered, the seat is shown as vacant, later departures wait, and neither today's council
  nor the substitutes are shown or printed.
- A lot for a vacated seat is kept like any other. So if figures change, or its leaver is removed, and
  another departure meets the very same tie, that lot applies without a new draw.
- A departure can be recorded once the rule for filling a vacated seat is named, while nothing is
  paused and no trial runs. While there are departures, that name can't be blanked.
- Departures are worked out afresh when figures or rules change, or a lot is taken back. One follows
  its person through renaming and reordering. Removing the person or their list removes it, as the
  question says, and keeps every lot.
- Taking back a departure keeps the other departures, but only the lots that were used before it.
  Those kept for other figures go too, and the question says how many go. It can't be done in a trial.
- A member's substitute is whoever would move up if that member alone departed next. If the lot for
  that very tie is still kept, it applies, and the substitute is said to rest on it.
- The printed working of the election is the same with departures as without. They follow it, with
  their own step numbers, and with a second table of quotients if they changed its marks.
- A saved election names its leavers exactly as the lists do. One with an unknown or repeated leaver,
  or with departures but no rule, is refused.
- A trial recount isn't saved, and ends on leaving the Count screen, which adopts nothing.
- A trial can be adopted at any step, also a paused one. That's refused if none of its figures differs
  from the real ones. The question names each list whose votes would change, with both figures, and all
  of it can be read in 80 columns by 24 rows. Esc returns to the same step of the trial.
- That question says who would gain or lose a seat by adopting, or why that can't be said yet. It goes by
  the real lots, so it can differ from what the trial says if lots were entered or taken back there. It
  then says that those aren't adopted, and one that really was drawn has to be entered again.
- Adopting saves the figures at once, ends the trial and goes to the last step. It writes and removes no
  printout, and a notice says that the working needs printing again.
- A trial names everybody who would gain or lose a seat. If it would leave more seats vacant, or
  fewer, it also says how many members the council would have. It applies the same departures, and
  compares who sits after them.
- The working of a paused count ends at the tie, with no table of members.
- The table of quotients on the screen shows the rows around the current step. At any step, it
  scrolls to every row that the printed one has, and shows which keys reach them. Going to another
  step returns it to that step's quotient, and so does entering a lot or taking one back.
- In 80 columns or more, two lists never look the same in the table or the council. A list is shown
  with its number, which is its place on the Lists screen. So is one whose name is too long for the
  choices of a lot or a recount. The printed working has whole names, and no numbers.
- The table cuts no name while all of its columns would fit whole, and leaves out the numbers if
  that makes them fit.
- In a short window, the explanation shrinks to leave the table a row. In about ten rows or fewer
  there's no room for both, and the explanation stays.
- Nobody can stand on two lists. A name that's already entered is refused, so namesakes need
  something to tell them apart, such as a department. Case, added or missing spaces, invisible characters
  and the dot of a Turkish i don't make a new name, for a candidate or a list. Accents and punctuation
  do, so Müller and Mueller, or O'Brien and OBrien, count as two people.
- In the names of candidates and lists, U+0027, U+0060, U+00B4, U+02BC, U+2018 and U+2019 count as
  one apostrophe, and U+002D, U+2010 to U+2014 and U+2212 as one hyphen. No other mark counts as
  either. Names are shown as typed.
- The choice of a gender names the candidate, and starts on the present one. Only choosing another
  changes anything, and typed letters choose nothing.
- Numbers are typed in digits only, and none on the screen or in print has a thousands separator.
- Only one window can have an election open. `--print` works beside it.
- A failed save is shown and tried again each second. If it still fails at the end, the election is
  written to standard output. A file that can't be understood is never overwritten.
- If election.json no longer has exactly the bytes that the program last read or wrote, it's left
  untouched, and the save counts as failed. The warning says that something else changed it, and that
  moving it away lets ours be saved. That's checked at each save and at the end, even if nothing was
  entered.
- A missing election.json is saved again with the next entry or retry, or at the end. A missing folder
  isn't made again, so that's a failed save. A new election with no entry isn't saved.
