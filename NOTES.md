# Notes

## Open questions about the spec
None.

## Rules that must always hold
1. Seats go to the highest quotients, compared exactly, with no rounding.
2. A tie that decides who sits is settled by our drawing of lots, never by the program.
3. Nobody gets two seats.
4. Every replacement names a rule that we supplied, and leaves the number of seats unchanged.
5. Nobody loses a seat unless the minimum needs it, and a minimum that isn't met is reported.
6. Trying a recount figure never changes the real figures or lots.
7. What we entered isn't lost without our being told.
8. Once a lot is taken back, every deciding tie from that step on waits for a new draw, and the lots
   before it stand.
9. Names that differ only in the kind of apostrophe or hyphen never both stand.

## Other rules that a user would notice
- A committee can supply two replacement rules, and each applies only once the committee has named
  it. The first takes the group's next candidate from the same list. Failing that, the second gives
  the seat to the highest unused quotient of a list that still has a candidate of the group. Under
  both, those outside the group who hold the lowest quotients give way.
- If the minimum can't be met, the seats stay with their holders, and the result says that it isn't
  met, and why.
- An exhausted list's seats go to the next highest quotients of the other lists. They stay vacant
  only when no list can fill them.
- A list without votes wins no seat, not even one that would stay vacant or that the minimum needs.
- The committee enters the minimum as a number of seats. It isn't worked out from the workforce, and
  can't be above the number of seats.
- Everybody who isn't in the smaller group can be replaced, including gender-diverse members.
- A tie pauses the count if it changes who sits at that stage, even where its winner then has to
  give way for the minimum, and the final council is the same whoever is drawn.
- A level list takes part in a lot over who takes over a seat, even if its candidates of the group
  are elected either way. If it's drawn, it takes that seat and the others draw again.
- A list with no candidate left takes no part in a lot. One that loses a lot keeps that quotient
  as its highest unused one.
- If several places are at stake in a tie, one list is drawn for each.
- Any lot over who gives way is drawn before the first replacement. If members are level and all
  of them give way, the steps don't mention that tie.
- A lot is kept, and applies whenever the very same tie comes up, also in a trial: the same lists in
  the same order, with the same votes, divisors and number of places. If any of those changes, it
  has to be entered again. A list that's renamed keeps its own lots, and gets no others.
- Taking back a lot keeps only the lots that the count on the screen used before it. Those kept for
  ties that don't come up with today's figures go too, and the question says how many others go. In
  a trial, only the trial's lots are taken back. Changing a figure keeps every lot.
- A trial recount isn't saved, and ends on leaving the Count screen. To adopt its figure, enter that
  as the list's votes.
- A trial names everybody who would gain or lose a seat. If it would leave more seats vacant, or
  fewer, it also says how many members the council would have.
- The working of a paused count ends at the tie, with no table of members.
- The table of quotients on the screen shows the rows around the current step. At any step, it
  scrolls to every row that the printed one has, and shows which keys reach them. Going to another
  step returns it to that step's quotient, and so does entering a lot or taking one back.
- In 80 columns or more, two lists never look the same in the table or the council. A list is shown
  with its number, which is its place on the Lists screen. So is one whose name is too long for the
  choices of a lot or a recount. The printed working has whole names, and no numbers.
- The table cuts no name while all of its columns would fit whole, and leaves out the numbers if
  that makes them fit.
- In a short window, the explanation shrinks to leave the table a row. In about ten rows or fewer
  there's no room for both, and the explanation stays.
- Nobody can stand on two lists. A name that's already entered is refused, so namesakes need
  something to tell them apart, such as a department. Case, spacing, invisible characters, the dot of
  a Turkish i and the kind of apostrophe or hyphen don't make a new name. Accents and other
  punctuation do, so Müller and Mueller, or O'Brien and OBrien, count as two people.
- In the names of candidates and lists, U+0027, U+0060, U+00B4, U+02BC, U+2018 and U+2019 count as
  one apostrophe, and U+002D, U+2010 to U+2014 and U+2212 as one hyphen. Names are shown as typed.
- Numbers are typed in digits only, with no thousands separator.
- Only one window can have an election open. `--print` works beside it.
- A failed save is shown and tried again each second. If it still fails at the end, the election is
  written to standard output. A file that can't be understood is never overwritten.
