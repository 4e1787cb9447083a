# Council Seats One by One

This is a full-screen terminal program for an election committee that has to show coworkers how their
votes became works council seats. You enter the candidate lists, their votes and your own rules. The
program divides each list's votes by 1, 2, 3 and so on, and awards the seats to the highest results,
which are called quotients. It then steps through any replacements that the minimum for the smaller
gender group needs. At a deciding tie, it pauses until you have drawn lots.

You can also try a recount figure, print the full working, and see who moves up when somebody declines
or leaves.

## Running it
Build the program, and give it a folder. It starts a new election there, or reopens the one that it finds.

    stet build
    tmp/main our-election

Enter your rules on screen 1, and the lists and votes on screen 2. Then step through the count on screen
3. Each entry is saved at once, to election.json in that folder.

## An example
Harbor Works elects 7 members, and at least 2 must be women. Shop Floor has 72 votes, Drivers 56,
Warehouse 36 and Office 25. These commands open a copy of that election:

    stet build
    mkdir -p tmp/demo
    cp example/election.json tmp/demo/
    tmp/main tmp/demo

1. Press 3 for the Count screen, and then Space. It says "Seat 1 goes to Jonas Weber (Shop Floor)".
2. Press e to go as far as the count can. Six seats are filled, and Drivers is passed over at 28, since
   it has only one candidate. Then the count waits:

       Paused: the committee has to draw lots
       Shop Floor (72 ÷ 4 = 18) and Warehouse (36 ÷ 2 = 18) are exactly level, and
       only 1 of them can have a seat. The list that's drawn gets a seat.

3. Say that you draw Shop Floor. Press d, Down and Enter, and it says "The committee drew lots, and Shop
   Floor was drawn".
4. Press Space three times. Karl Brandt gets seat 7, which leaves the council one woman short, so the
   third step says "Seat 7: Marta Silva replaces Karl Brandt, under Rule 5a".
5. Press p to write the full working to tmp/demo/working.txt, and q to quit.

This command writes the same working to standard output:

    tmp/main tmp/demo --print

The working has the rules, the votes, the table of quotients and every step, and it ends like this:

    Result: 7 of 7 seats filled, minimum met
    ----------------------------------------
    The minimum for women is 2 seats, and they hold 2.

    Seat  Member       Gender  List        Replacement under
       1  Jonas Weber  man     Shop Floor
       2  Omar Haddad  man     Drivers
       3  Aylin Demir  woman   Shop Floor
       4  Luca Romano  man     Warehouse
       5  Felix Braun  man     Office
       6  Piotr Nowak  man     Shop Floor
       7  Marta Silva  woman   Shop Floor  Rule 5a

## Keys
The bottom of the screen lists the keys that work at the moment. 1, 2 and 3 open the screens, and q
quits.

1. **Rules.** Enter changes the selected line: the seats, the smaller group, its minimum, or what
   your rules call each of the two ways to replace a member. A way that you haven't named isn't used.
   The last line names your rule for filling a vacated seat, which departures and substitutes need.
2. **Lists and votes.** a adds a list, and v sets its votes. w, m and d add a woman, a man or a
   gender-diverse candidate. Enter renames, and x removes. Right goes to the candidates, where + and
   \- reorder them, and g opens a choice of gender, which Up, Down and Enter answer. The Count screen
   uses the numbers that lists have here.
3. **Count.** Space steps on and Left back, and s and e go to the start and the end.
   - At a deciding tie, draw lots, and press d to enter the result. On that step, u takes it back,
     along with every other lot but those that the count used before it.
   - x records that a candidate declines or leaves. The departures follow the election's result as
     further steps, and end with today's council. On a departure's step, u takes it back, along with
     every lot but those used before it.
   - b shows each member's substitute: whoever would move up if that member alone departed next.
   - r tries a recount figure, and says who would be elected instead or, if there are departures, who
     would sit after them. Esc returns to the real figures.
   - In a trial, a asks whether to adopt its figures, and says what that would change. Up and Down
     scroll a long question. y makes them the real figures and saves them, and then the working needs
     printing again. Lots that you entered or took back in the trial aren't adopted.
   - p writes the full working to working.txt in the folder, or a trial's to recount.txt.
   - If the table of quotients doesn't fit, k and j scroll it to the rows above and below, and l shows
     the other lists. Arrows in its corner say where there are more rows.
   - Up and Down scroll the council or, after Tab, the explanation.

## Limits
Letters that you type outside a prompt are keys. If you type "Felix Meyer" on the Lists screen without
opening a prompt first, its x asks whether to remove the selected list or candidate, and its y removes it.

A name that's already entered is refused, whatever its case, and with any spaces added or left out. The
six apostrophes that NOTES.md lists count as one, and so do its seven hyphens. A saved election with
such a repeat is left untouched, and doesn't open until you change one of the names in election.json.
Other spellings aren't caught, and nor are other marks that look like an apostrophe or a hyphen. Müller
and Mueller may be two people, so they count as two, and you have to check that they are.

A tie over a replacement that elects the same people either way still needs a lot if it can change which
quotients are used, and so who moves up later. An election that an earlier version finished may now
pause for one.

A lot over who gives way first is sometimes needless. It's asked for when level members all give way,
both replacement rules are named, and one member's list has so few candidates of the group left that the
seats which change lists, up to and including theirs, could use them all up. The program doesn't work
out whether those seats would really go to that list.

The two replacement rules haven't been checked against any legal text. They're modeled on German works
council elections. NOTES.md has them, and the other rules that the program follows where the spec is
silent. Compare them with your own rules before you rely on a result. NOTES.md also has the rule for
filling a vacated seat, which is the committee's own.

If something else changes election.json while it's open, the program leaves it untouched, and warns that
yours is NOT SAVED. Move that file away, and yours is saved within seconds. If you quit first, yours is
written to standard output, and the program exits with 1. A missing election.json is saved again, but
not if its folder has gone too. There are two limits:
- The program only looks when it saves and when it ends, so the warning waits for your next entry. If
  it's killed or the power fails before then, nothing is said, and a missing file stays missing.
- A change in the very instant of saving, between the program's last look and its replacing the file, is
  lost without a warning.

Once this version has saved an election, an earlier version may refuse the file.

## What's proved
The proofs are about counts that come to an end without a crash. src/rulebook.stet says what a count may
do at each step, and every count is proved to keep to it.

**The seats**
- Quotients are compared exactly, and each seat is awarded to the highest that's left. Before
  replacements, nobody who is left out has a higher quotient than somebody who got a seat.
- No more seats are awarded than the council has. Unless the count is paused, none stays vacant
  while a list with votes has somebody to fill it. A step says that a list is passed over only if it
  has no candidate for that quotient, and nobody who is waiting has a higher one.
- No entry on a list holds two seats, at any step. An election that's entered or loaded has no
  candidate's name twice, and no list's.

**Ties**
- In the election itself, if one of two equals gets a seat, gives way or takes over a seat, and the other
  could have but doesn't, the committee entered that as the result of a lot between them.
- No lot that's entered or loaded has two results.
- The count pauses only for equal quotients that outnumber their places, and whose lot hasn't been
  entered. For a seat, those are exactly the lists that are next in line, and the seats that are
  left.
- Taking back a lot keeps just the lots that the count on the screen used before it.

**The minimum**
- A member is replaced only while the group is short of its minimum. That member is outside the
  group, and has the lowest quotient of those whom a supplied rule can replace. The newcomer is the
  group's next candidate on the list that keeps or takes over the seat.
- Each replacement names a rule that the committee supplied, and does what that rule says. The
  second rule is used only where the first doesn't apply.
- Replacements leave the number of seats unchanged, and no seat changes hands without a step for it.
- A finished count has a step that reports a missed minimum, and its result says "NOT met", just
  when the minimum is missed. That only happens if no supplied rule can replace anybody else.

**Departures**

src/term_rulebook.stet says what a departure may do, and every departure is proved to keep to it.
- They apply in the order recorded, after a finished count, and stop only at one that waits for a lot.
  Each names the committee's rule.
- If the remaining members fall short of the minimum, and somebody of the group is waiting, only the
  group's waiting candidates count. Otherwise all waiting candidates do.
- The first who counts on the leaver's list takes the seat. Failing that, it goes to the highest
  quotient that never won a seat, among the lists that have somebody who counts, and to the first of
  them there. Substitutes are worked out by the same proved function.
- If another list is level with that quotient, the committee entered the winner in a lot for a vacated
  seat. A departure pauses only for two or more highest quotients whose lot hasn't been entered.
- A departure changes no seat but the leaver's. Nobody sits after departing, or holds two seats.
- Unless it's waiting for a lot, a departure leaves no seat vacant while somebody is waiting. While
  somebody of the group is, it doesn't take the council below the minimum, or further below it.
- Taking back a departure, or its lot, keeps just the lots that the count and the earlier departures
  show.
- An election that's entered or loaded has no unknown or repeated leaver, and no departure without
  the rule.

**What's shown and saved**
- The steps add up to the council that was counted, and the count and the departures behind the
  screen are always those of the election that's shown.
- Starting a trial, changing it and ending it without adopting leave the real election as it was.
- Adopting a trial gives every list exactly the trial's votes, ends the trial, and changes no rule,
  candidate, lot or departure. It takes a press of y, and opening the question changes nothing.
- A trial is compared with the real election as it stands now. So is the election that adopting would
  give, which has the real lots.
- What's saved while the screen is open is the real election, never a trial. A save that fails is
  remembered until one succeeds.
- A save only replaces election.json if it has just found it missing, or holding what the program read
  or tried to write.

## What's only tested
Tests check the following on examples, and much of it on random elections too, but it isn't proved.

**The count**
- Every count comes to an end without a crash. Indexes and arithmetic are checked at run time wherever
  they aren't proved safe.
- The lots can lead to every council and every set of used quotients that the rules allow. Thousands of
  random elections are compared with a plain model that breaks every tie in every way.
- A tie gets a lot if it only changes which quotients are used, and so who moves up. Each lot over a
  replacement decides something, except one over who gives way first.
- The order of the lists never decides who sits, who is a substitute or who moves up.
- Each lot and each exhausted list gets a step.
- After a lot is taken back, the count pauses at that very step. The question has the right number of
  other lots.
- An election of 100 lists, 1,000 seats and 7,500 departures runs through the built program.

**Entries**
- A valid entry is accepted, and the right spellings count as one name.
- Changing a name never changes a count, and typing a name by mistake changes no gender.

**Departures**
- Departures never change the election's count or its printed working, and they follow their people
  through renaming, reordering and removal. Random departures are also compared with a plain model.
- A lot for a vacated seat has each level list, and has it once.
- When a departure or its lot is taken back, the other departures stay. The question has the right number
  of lots.

**Trials**
- No key in a trial changes the real election, short of adopting.
- A trial and the question about adopting show the right figures, and name the right people as gaining or
  losing a seat.
- y adopts in that question and nowhere else, and adopting is refused when no figure differs.
- Adopting leaves the printouts alone, and a power cut leaves all of the adopted figures or none.

**The screen and the printed working**
- The keys do what this page says, including those that enter a lot.
- The screens and the printed working show the count, the departures, today's council, the substitutes
  and the marks in the table as they were worked out. Each step has the right wording, including which
  lists it calls level when no lot is needed.
- The printed working fits 78 columns, no quotient is split between lines, and no number has a thousands
  separator.
- The table of quotients scrolls to every printed row, and cuts no name while its columns fit. In 80
  columns or more, no two lists look the same in it or in the council.
- A long question about adopting can be read in 80 by 24, and the warnings stay in sight in a window of
  40 by 8 or more.

**Saving**
- An election is saved and read back, including on a full disk, with a second window, after a kill, a
  signal or a power cut, and while something else changes or removes the file.
- A failed save is shown and tried again, and there's a last save at the end.
- A change that comes while a save is under way is noticed, within the limit given above.
