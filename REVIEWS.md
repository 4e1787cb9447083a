# Reviews

## 2027-01-08, of 80227bd

### What was tried
All of it went through the built program.
- 47,000 random elections with departures and many ties, each printed with its lists in two orders.
  The order never changed who was elected, but in 11 it changed what came of the departures (bug 1).
  The 37,000 in which a model written from NOTES.md met no tie all agreed with that model.
- 60,000 random actions on a terminal, in windows from 10 by 3 to 200 by 50: trials, adopting, lots,
  departures, taking back, removing and odd names. Nothing panicked, and every election reopened.
- Adopting 14 figures with long names in 80 by 24, pasting several lines, the largest numbers that can
  be typed, and test/large.py. Nothing was wrong.
- An election.json that's cut short, empty, doubled, misspelled or a link to another folder, and a
  second window through a link. All are refused. Moving the folder while it's open gives the warning,
  and the election is printed at the end. Changing the file while it's open gave bug 2.

### Bugs
**1. The order in which the lists were entered settles a tie that decides who moves up.**

In both elections below, the smaller group is women, the minimum is 2, and all three rules are named.
Cara and Fay are women, and the others are men. Fay departs.

*Two members are level, and both give way.* There are 3 seats.

| List | Votes | Candidates |
|-|-|-|
| Shop | 60 | Al, Bob, Cara |
| Drivers | 30 | Dan |
| Office | 18 | Ed |
| Canteen | 10 | Fay |

Bob and Dan are level at 30. Al, Cara and Fay are elected, whichever of the two gives way first.
- With the lists in this order, Dan gives way first, and **Ed** moves up for Fay, by 18 ÷ 1.
- With Drivers entered before Shop, Bob gives way first, and **Bob** moves up for Fay, by 60 ÷ 3.

No lot is asked for, and no step mentions a tie over who gives way.

*Two lists are level to take over a seat.* There are 2 seats.

| List | Votes | Candidates |
|-|-|-|
| Shop | 60 | Al, Cara |
| Drivers | 40 | Dan |
| Office | 30 | Fay |
| Canteen | 25 | Ed |

Shop and Office are level at 30 for Dan's seat. The step says that "the same people are elected either
way, so no lot is needed", and Cara and Fay are elected.
- With the lists in this order, **Ed** moves up for Fay.
- With Shop and Office swapped, **Al** moves up for Fay.

In both elections, Fay's printed substitute differs in the same way before anybody departs.

The right answer is a pause for a lot, at the latest when Fay departs, or else the same successor in
either order. SPEC.md says that a deciding tie pauses for lots, and rule 2 in NOTES.md says that a tie
that decides who sits is never settled by the program. Here the same votes and rules seat different
people, with no warning. NOTES.md lets these ties pass at the election, where they change nobody, but
no rule lets the order of entry choose a member later.

**2. An election.json that changes while the program is open is overwritten without a word.**

Open a copy of the example. In an editor, add a fifth list to election.json, and save it. In the
program, press 2 and v, and enter 80.
- The file has four lists again. The fifth is lost, and nothing is said.
- If the file is given the text `{ half` instead, that's overwritten too.
- If the file is deleted after the 80 is entered, p and q work as usual, and the program exits with 0.
  The election is then saved nowhere, and isn't written to standard output.

The right answer is to tell the committee, and to lose neither version. NOTES.md says that what we
entered isn't lost without our being told (rule 7), and that a file that can't be understood is never
overwritten. This takes something outside the program, such as an editor, a restored backup or a
synced folder, so it's the lesser bug.

### For the owner to decide
Each of these was seen, and none breaks a rule as it's written.
- **Should the question about adopting say when the result rests on an old lot?** In the example, draw
  Shop Floor for seat 7, and change its votes to 80. Try 72, and press a. The question says only that
  the same people would be elected, and after y the earlier lot fills seat 7. If that lot was a
  rehearsal, only its step in the working gives it away.
- **Should a lot that was entered in a trial be adopted?** This is the open question in NOTES.md. In the
  example, after the real lot, try Office at 36, draw Warehouse, and adopt. The trial showed Eva Fischer
  in seat 7, and the real count is paused there. The question does warn of it.
- **Should a printout that's out of date be pointed out?** Print the example with Shop Floor drawn, and
  set Warehouse to 40 on the Lists screen. working.txt still seats Marta Silva, while Eva Fischer is
  elected. Only adopting gives a notice about printing again.
- **Should similar names get a warning?** Eva Müller, Eva Mueller and Eva Muller can all stand, so one
  person who is entered in two spellings could get two seats. README.md leaves that check to you.
- **Should namesakes look different in the council?** In 80 columns, Thomas Schneider (Lager) and Thomas
  Schneider (Büro) on one list are both shown as "Thomas Schneid…". The department that the program asks
  for is the part that's cut.

## 2027-01-08, of 0cbe472

The code is the same as in the review above, so its two bugs are still open. This one looked elsewhere.

### What was tried
All of it went through the built program.
- 100,000 random actions in 400 elections, with clicks, the mouse wheel, pastes, and resizing down to
  0 by 0 while a question is open. Nothing panicked or hung, and every election could then be printed.
- Clicking behind a question, double-clicking in a lot, and closing the terminal in a prompt or at the
  question about adopting. None of them entered anything.
- Scrolling to the end of 30 lists, of a lot between 16, and of substitutes whose lines wrap. Printing
  long German names, Japanese and emoji, with replacements and departures. Nothing was left out.
- Removing a list that was in a lot, and entering it again. The lot and the council came back.
- An election.json with a byte-order mark or CR LF, which opens, and with a repeated key or votes such
  as 1.000 and 1e3, which is refused. Printing to a full disk or onto a folder says that it failed.
- Twenty odd names, most of them in pairs that look alike. That gave the bug.

### Bug
**A name that differs only in its spacing can stand twice, and gets two seats.**

Start a new election with 2 seats. Add the list Shop with 60 votes and the woman `Eva Meyer-Roth`.
Add the list Office with 40 votes and the woman `Eva Meyer - Roth`.

The second name should be refused. README.md says that a name that's already entered is refused
"whatever its case, its spacing or its kind of apostrophe or hyphen", and NOTES.md that spacing doesn't
make a new name. So a committee has been told that it needn't check for this.

The program accepts it without a word, and prints:

    Seat  Member            Gender  List    Replacement under
       1  Eva Meyer-Roth    woman   Shop
       2  Eva Meyer - Roth  woman   Office

The same happens with `Eva De Luca` and `Eva DeLuca`, `E. M. Roth` and `E.M. Roth`, and `山田 花子` and
`山田花子`. The example also accepts a list `ShopFloor` beside `Shop Floor`. A doubled space is caught,
but an added or missing one isn't. If the owner wants these to be different people, then the two pages
promise too much.

### For the owner to decide
Each of these was seen, and none breaks a rule as it's written.
- **Should g ask before it changes a gender?** In the example, draw Shop Floor for seat 7. On the Lists
  screen, add the woman Ann Lee to Shop Floor, and select Aylin Demir. Type `Birgit`, forgetting to
  press w first. Its g makes Aylin a man, and that's saved with no question or notice. Ann Lee then
  replaces Piotr Nowak in seat 6.
- **Should more marks count as an apostrophe or a hyphen?** Rule 9 in NOTES.md speaks of any kind, but
  the list further down leaves out U+02BB, U+2032, U+FF07, U+2015 and U+FF0D. So `Ka'iulani` and
  `Kaʻiulani` both get a seat.
- **Should the printed working use a thousands separator?** A list with 1201 votes is printed with
  "1,201 votes", which a German reader may take for a decimal. The total and the quotients have none,
  and the program refuses one when it's typed.
