# Council Seats One by One

A full-screen terminal program that shows coworkers how their votes became works council seats. It
divides each list's votes by 1, 2, 3 and so on, awards the seats to the highest quotients, and then
steps through any replacements that the minimum for the smaller gender group needs.

    stet build
    tmp/main our-election            # starts an election in that folder, or reopens it

To try one that has a tie, an exhausted list and a replacement, run this, and press 3 and then Space:

    cp -r example tmp/demo
    tmp/main tmp/demo
    tmp/main tmp/demo --print        # writes the full working to standard output

Each entry is saved at once, to election.json in the folder.

## Keys
The bottom of the screen lists the keys that work at the moment. 1, 2 and 3 open the screens, and q
quits.

1. **Rules.** Enter changes the selected line: the seats, the smaller group, its minimum, or what
   your rules call each of the two ways to replace a member. A way that you haven't named isn't used.
2. **Lists and votes.** a adds a list, and v sets its votes. w, m and d add a woman, a man or a
   gender-diverse candidate. Enter renames, and x removes. Right goes to the candidates, where + and
   \- reorder them, and g changes a gender.
3. **Count.** Space steps on and Left back, and s and e go to the start and the end.
   - At a deciding tie, draw lots, and press d to enter the result. On that step, u takes it back.
   - r tries a recount figure, and says who would be elected instead. Esc returns to the real figures.
   - p writes the full working to working.txt in the folder, or a trial's to recount.txt.
   - If something doesn't fit, l shows the other lists, and Up and Down scroll the council or, after
     Tab, the explanation.

NOTES.md has the choices that the program makes where the spec is silent. Compare them with your
own rules before you rely on a result.

## What's proved
- Quotients are compared exactly. Before replacements, nobody who is left out has a higher quotient
  than somebody who got a seat.
- No more seats are awarded than the council has. Unless the count is paused, none stays vacant
  while a list with votes has somebody to fill it.
- No entry on a list holds two seats. Refusing one name in two entries is only tested.
- Replacements leave the number of seats unchanged. No seat changes hands without a step for it, and
  each such step names a rule that the committee supplied.
- Starting, changing and ending a trial leave the real election as it was. That the keys use the
  trial, and that only the real election is saved, is only tested.

## What's only tested
- When the count pauses for a lot, who gives way and who replaces them. On thousands of random
  elections, these are compared with a plain model that breaks every tie in every way.
- That replacements stop at the minimum, and that a missed minimum is reported.
- The screens, the printed working and saving, including on a full disk and with a second window.
- An election of 100 lists and 1,000 seats, through the built program.

Indexes and arithmetic are checked at run time wherever they aren't proved safe.
