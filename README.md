# Oil Tank Run Ticket

When a truck collects oil from a small lease, the pumper who tends the wells records the sale on a
run ticket. This page turns his readings into net barrels, checks the chain of valve seals, and
prints the ticket with every calculation shown. It also closes each month with a statement of the
oil sold and produced. The lease, its three tanks and all the tables are made up, so it isn't for a
real sale.

## Run it

The page is written in Stet, whose pages are experimental. It needs Node 22.15 or later to run, and
has only been tried in Chromium.

    stet run --watch    # serves it at http://127.0.0.1:8080
    stet prove          # proves the claims
    stet test           # runs the tests, some of which need Chromium; --scripts adds those in test/
    stet release        # writes site/dist, for a static host that sends index.html for any path

## Write a ticket

1. Open the page. A first visit shows a practice book of nine samples, so press *Start an empty
   book*, and then *Erase*.
2. Leave Tank 101 chosen and the date as today, and fill in the form.

   | Step | What to enter |
   |-|-|
   | Gauge the tank | Feet `12`, Inches `7`, Temp. °F `72` |
   | Test the sample | Sediment and water, % `0.35` |
   | Load, and gauge again | Feet `1`, Inches `5`, Temp. °F `68` |
   | Record the seals | Seal removed `48101`, Seal fitted `48104` |
   | Sign it | Pumper `Ada`, Driver `Bo` |

3. Press *Issue ticket*, and then *Print*. Run ticket 1001 has this calculation.

       Opening barrels           12 × 48 + 7 × 4 + 0 = 604 quarter inches, in table 101   174.78
       Opening factor            72 °F, in the correction table                           0.9943
       Opening barrels at 60 °F  174.78 × 0.9943                                          173.78
       Closing barrels           1 × 48 + 5 × 4 + 0 = 68 quarter inches, in table 101      18.43
       Closing factor            68 °F, in the correction table                           0.9962
       Closing barrels at 60 °F  18.43 × 0.9962                                            18.36
       Gross barrels at 60 °F    173.78 - 18.36                                           155.42
       Sediment and water        155.42 × 0.35%                                             0.54
       Net barrels               155.42 - 0.54                                            154.88

*Ticket book* lists the tickets, and opens one to print, void or correct it. It also saves and loads
a backup, and downloads a CSV, which is a summary that can't be loaded back. *Months* prints, closes
and reopens a month's statement. *Seal chain* follows each valve's seals, and *Tables* has every
entry of the tables.

There's no server. The book and any half-filled forms are kept in the browser. They outlast a crash,
but go if its data is cleared, so save a backup. If something can't be saved, the page says so, and
has the browser ask before the tab is closed, which a phone may not do.

## Rules that must always hold

1. Depths are held in whole quarter inches, and each is converted through its own tank's table
   before any subtraction.
2. A removed or found seal that isn't the one last left on that tank needs an explanation.
3. A load above the buyer's limit of 1.00% sediment and water can't be ticketed as accepted, and no
   correction can put it there. Exactly 1.00% is allowed.
4. No ticket is issued that fits a seal which the book already counts as used.
5. No ticket is issued, and no month is closed, for a date before 2000, and the page says why,
   beside the date or on the month's screen. A book or a backup that has such a ticket or close
   still opens, so that it can be voided or reopened.
6. A correction never changes a gauge, a seal or another ticket.
7. A corrected ticket always prints the figure that was first written, and every correction since.
8. Every ticket is on exactly one month's statement, so the months add up to the book's net barrels.
9. While a month stays closed, nothing on its statement changes.
10. Each closed month after the first opens with exactly the stock that the one before closed with.
11. A practice ticket never passes for a real one.
12. Loading a backup gives back exactly the book that was saved, and a refused or declined load
    changes nothing.
13. A yes only changes the ticket, month or book that was asked about.
14. Searching for a seal, typed in any way that the form takes it, finds every ticket that has it.

## The other rules

### Tickets

- Net barrels are the opening barrels at 60 °F, less the closing barrels at 60 °F, less sediment and
  water. Each line is rounded to a hundredth, with halves going up.
- Each gauge is brought to 60 °F by its own temperature, in whole degrees from -20 to 160 °F. A drop
  that then comes to no barrels, or fewer, is refused. So is a date after today.
- A rejected load needs a reason. It stays in the tank, so it has no closing gauge and sells
  nothing.
- A name, a reason or an explanation needs at least one visible letter or digit.
- An accepted load needs a new seal, and a rejected one may leave the seal uncut. The next ticket
  expects whichever was left on. Case, spaces and hyphens in a seal's number don't count, but
  leading zeros do.
- The three first seals count as used, and so does any that a ticket which isn't void has as found
  or fitted, on any tank. The form names the earliest such ticket, or else the tank. Any seal may
  still be found, and the form points out one that belongs to another tank.
- The form and the ticket warn of a tank that's lower than it was left, a swing of over 25 °F,
  sediment that's up by over 0.50 points, and a date before the previous ticket's. They also warn if
  an accepted load's own two temperatures are over 10 °F apart. A warning refuses nothing and
  changes no figure.
- Only a tank's latest ticket can be voided, with a reason. It stays in the book, but leaves the
  totals and the chain of seals, along with any break that it recorded.
- *Write it again* puts a void ticket back on the form, with its latest sediment and no corrections.
  It brings back the explanation only if the book expects the same seal as it did then.
- The printed ticket has all that was entered, every step of the calculation and each warning. It
  leaves out only a rejected load's closing gauge, an accepted load's reason for rejection, and the
  explanation of a seal that turned out to match.
- Notes have no limit, so a ticket may run to more than one sheet. Its number, and any practice
  mark, are printed with the signatures.

### Correcting sediment

- *Correct sediment* gives an accepted ticket that isn't void the figure from the buyer's lab, even
  if later tickets follow it. It takes a percentage, typed as on the form, and a reason. The figure
  that the ticket already has is refused. Every refusal says why, and changes nothing.
- A ticket in a closed month can't be corrected until that month is reopened. One in an earlier
  month that isn't closed can be.
- The ticket keeps its number, date and gross barrels, and the rest is worked again from the latest
  figure. The book's list, its total, the CSV and the statement follow. Comparisons between tickets,
  and their warnings, use the figures that were first written.
- The ticket prints "Corrected" at the top, even if it's void or back at its first figure. It lists
  each correction in order, with its reason, and the percentage and net barrels before and after.

### Months

- Any month up to this one has a statement. So does a later one that has a ticket or was ever
  closed, as it may after a clock was wrong.
- A statement lists each tank's tickets for the month, by date and then number, and adds up their
  printed gross barrels, sediment and water, and net barrels. Rejected and void ones count as 0.00.
  It's marked "Not closed" until it's closed.
- A month that's over is closed with each tank's gauge at its end, within a ticket's limits, and a
  tank may be empty. While none is closed, any may be the first, which also needs the gauges at its
  start. After that only the next can be closed, even if it has no tickets. These gauges affect no
  ticket.
- The figures are shown first, and the month is closed only after a yes.
- A closed statement adds each tank's opening and closing stock at 60 °F, worked as on a ticket.
  Barrels produced are closing stock plus net barrels sold, less opening stock, and may be negative.
  The lease's figures are the sums of the tanks'.
- If a tank's closing stock plus its gross barrels is less than its opening stock, the question and
  the statement warn that oil is unaccounted for. The month can still be closed.
- No ticket dated in or before a closed month can be issued or voided. The form and the ticket's
  screen say so, and name the latest closed month.
- Only the latest closed month can be reopened, with a reason, and its gauges are then offered
  again. If it's no longer the first, it opens with the stock of the month before. Once it's closed
  again, its statement says "Revision 2", then 3 and so on, with every reason in order.
- Half-entered gauges are kept for each month, even through *Start over* and loading a backup. They
  go when that month is reopened, or its close is saved.

### The book

- A book that begins with the samples is a practice book, whatever is added to it. Every screen says
  so, and offers to start an empty one. Its tickets and its CSV's rows say "Practice ticket, not a
  sale", its statements say "Practice statement, not for reporting" at both ends, and its files'
  names begin with "practice-". The samples have no corrections or closed months.
- A book that begins empty is real. It has no such marks, and doesn't offer *Try an example*.
- The search finds a ticket, even a void one, if each word is in one of its columns or is part of a
  seal that it found or fitted. A space only begins another word. So "4817" finds AB-04817, and
  "AB-4817" doesn't.
- A backup is one file with the whole book: its tickets, voids, corrections, closes and reopenings,
  and whether it's for practice. Loading one replaces the book, and books are never merged. *Start
  over* erases all of that, and a new book's numbers begin at 1001.
- Both ask first, giving how many tickets the book has and how many months are closed, if any.
  *Start over* adds whether the book is for practice, and loading adds the file's count and kind.
- The form keeps its readings through both. But when a real book takes over, a form that began as an
  example, or as a practice ticket written again, is emptied, names included, however it was edited.
  A form that follows one of those, after *Issue ticket* or *Clear the form*, only loses the
  pumper's name that was carried over, unless that has been typed again.
- Whatever an earlier build saved still opens, with the same figures. A book that doesn't say
  otherwise is real, with no corrections or closed months, and such a form counts as typed from
  blank.

### A damaged book

- The saved book is checked whenever it's read. It's damaged if it can't be read, or breaks a rule
  on numbers, depths, sediment, corrections, seals, or its closed months' order, gauges or stock.
  The check allows a reused seal, and can't notice an edit that keeps the rules.
- A backup that fails the same check is refused. So is one with a field that a book doesn't have,
  since a damaged name could drop a void, a correction, a close or the practice mark. The saved book
  isn't checked for that.
- While the saved book is damaged, the page says so, offers it for download, and shows the samples
  in its place. Nothing can be issued, voided, corrected, closed, reopened or backed up until a
  backup is loaded or *Start over* is chosen, whose question says to download the damaged book
  first.
- No screen calls a damaged book a practice book, or offers *Start an empty book*. The samples keep
  their other marks, and a screen with no mark of its own prints that they're samples.

### If another tab changes the book while a question is open

- A void or a correction is refused if a different ticket has taken its number. That goes by the
  ticket as it was first written, including which one it follows, so other work in the book doesn't
  stop it. If the number has gone, so does the dialog, and the screen says that there's no such
  ticket.
- A reopening is refused if anything on its month's statement has changed. All three are refused if
  the book has gone from practice to real, or from real to practice. Each refusal says why.
- Closing a month asks again if its statement or its gauges have changed. *Start over* and loading a
  backup ask again if the book has changed at all, even if it's damaged.

## Known limits

- A load that's entered twice with different seals isn't caught.
- If two tabs save within a few milliseconds of each other, one change can be lost.
- With storage full, two tabs can print the same number.
- A copy of a damaged book stays in the browser after *Start over*.
- A 550 MB file chosen as a backup gets "Something went wrong".
- If a void ticket runs to two sheets, the signed one doesn't say "Void".
- Typing 1/2 in "Fraction" does nothing.
- At 320 pixels wide, the question for closing a month scrolls sideways.

## What's proved

The proofs cover every input, but they're about one book, and the figures and words that are worked
out from it. A book that's opened or loaded is checked as the page runs, as "A damaged book" says. A
run is one visit by a truck, as its ticket records it.

**The form**

- Each part of a run is what its own field holds, with depths to the quarter inch and every letter
  and digit of a seal. A name, a reason or an explanation is taken just when it has a visible letter
  or digit.
- The form gives a run just when the book would take it and it isn't dated after today, and
  otherwise names a problem. A finished form has that run's own sum, readings and warning about its
  temperatures.
- *Write it again* fills in the same run, with its latest sediment, so long as the book expects the
  same seal, the new seal is unused, and the date is allowed. If the book expects another seal, the
  explanation is left out.
- An example is marked as made up, typing neither removes nor adds that mark, and emptying a form
  for a real book removes just what's marked.

**Tickets**

- A depth is held as the right number of quarter inches, and is read back and written as it was
  entered. In each tank, deeper means more barrels. Warmer means a smaller factor, and only 60 °F
  has a factor of 1.
- A sale looks up both depths in its own tank's table, brings each to 60 °F, and then subtracts.
  Those two figures and the deduction are rounded to the nearest hundredth, and net plus deduction
  is gross.
- An accepted load comes to more than nothing, and to no more than the tank held at 60 °F. A
  rejected or a void ticket counts for nothing. A load of a third of the tank's height or more is
  never taken for cooling.
- The book takes a run just when it keeps the rules on depths, sediment, seals, 2000 and closed
  months, and was checked against its tank's latest ticket. Numbers have no gaps or repeats.
- No accepted ticket is above 1.00%, and no change to a book adds a ticket or a close from before
  2000.
- Wherever a seal changes between one of a tank's tickets and its next, leaving out void ones, the
  later one has an explanation. Every accepted ticket fits a seal other than the one that it
  removed. The book then expects the seal that a ticket left, and other tanks' seals stay as they
  were.
- No ticket is issued that fits a used seal, so no load is sold with the same two seals as a ticket
  that isn't void. Looking up a used seal finds the earliest such ticket, or else its tank.
- A ticket can be voided just when it's its tank's latest and no closed month locks it. It can be
  corrected just when it's accepted, isn't void or in a closed month, and the figure is new and at
  most 1.00%. Issuing, voiding or correcting changes only that ticket, and a refusal changes
  nothing.
- No change to a book alters a run or a correction that it has, or which kind of book it is. The
  samples make a practice book with no month closed. *Start over* and loading a backup replace the
  whole book, and don't count as changes to it.
- A sale's calculation has all nine lines, each with the right label and figure, and a rejected
  load's ends in 0.00. The list of corrections begins at the first figure, and has every one in
  order.
- Each warning on a ticket is given just when its rule says, in its exact words. A change of
  temperature during loading that gets no warning moves the closing barrels by less than 2.
- Looking up a number finds that ticket, with the right status. The book's list has every ticket
  with its latest sediment and net barrels, and the total is their sum. A correction never changes
  gross barrels.

**Months**

- No change to a book alters the statement of a month that stays closed.
- Each ticket is listed once, under its own month and tank, in order, with its status and its own
  figures. A tank's totals add those up, the lease's add up the tanks', and the listed months add up
  to the book's.
- Closed months have no gap, and each after the first opens with the stock that the one before
  closed with.
- A statement has stock and production just when its month is closed, and works them, and when to
  warn of missing oil, as the rules say.
- The rule for closing allows a month just when it's over, isn't before 2000, and is the first or
  the next. Reopening keeps each reason in order. Neither changes a ticket.
- A month's gauge is read just as it was entered, for its own tank, and is refused just when it's
  outside a ticket's limits.

**Questions and backups**

- A void or a correction changes no ticket but the one that was shown, as it was first written and
  in a book of the same kind, and is taken whenever that ticket is still there and the rules allow
  it.
- A month is closed with exactly the statement that was agreed to, or else nothing changes. It's
  reopened just when it's the latest closed one and has the statement that was shown, and no other
  close changes.
- *Start over* and loading a backup only replace the book after a yes, and loading saves nothing
  before that. This rests on Stet's experimental model of a page.
- A backup's text reads back as exactly the book that it was written from, if the browser parses
  JSON as Stet does.

## What's only tested

- **The controls.** Tests check that each fills its own field, that the form is given the current
  book and today's date, and that the book is told the run and the previous ticket that the form
  showed. They also cover Enter, an unfinished form, and what a new form keeps.
- **Finding an issued ticket's predecessor.** Its printed comparison, the seal that it shows as
  expected, and the explanation that *Write it again* brings back all depend on this. The seal
  that's expected after a void is only tested too, as is issuing a corrected ticket again.
- **Refusals and other words.** Tests check which reason a refusal gives, and the wording of
  refusals, problems, questions and the warning of missing oil. They also read the working beside
  each figure, the comparison's readings, its use of the first figures, and the caution about
  another tank's seal.
- **Closing a month.** Tests check that the book goes by the rule for closing, that the question
  shows the statement and waits for a yes, and that each month keeps what's typed. They also cover a
  statement's revision and reasons, and offering the gauges again.
- **A question that's left open.** A test puts each of the six questions that can change the book,
  while another tab changes it in each of eight ways. That covers asking again, and a dialog's
  holding on to what it showed. Other tests cover reading the dialogs' fields.
- **Practice and real books.** Tests read the marks on every screen. One draws sessions of examples,
  tickets written again, typing and clearing, and reads the form once a real book has taken over.
- **The search.** A test draws seals, and types all or part of each with drawn case, spaces and
  hyphens.
- **Saving.** Tests cover full storage, a crash, two tabs at once and an earlier build's data. They
  cover the *Start over* menu, downloading, loading or refusing a backup, and all that a damaged
  book rules out.
- **The printout.** Tests read back accepted, rejected, void and corrected tickets under the print
  styles. The scripts in test/ look for pale or clipped text, print long tickets and statements of
  up to 1,000 tickets to PDF, and measure a statement at 390 pixels wide. Nothing is tested on
  paper.
- **The rest.** The tables' actual figures, the counts, the CSV and all that's drawn are only
  tested.

## The code

In site/src, rules/ has the rules and their claims, and form/ reads what's typed. Neither has any
state. office.stet keeps the book, pad.stet keeps the ticket's form, month_pad.stet keeps a month's
gauges, and screens/ and parts/ draw them.

- Every method that can change a book is in rules/books.stet. Each refuses by failing with a
  `Refusal`, and rules/refusals.stet has the words for all of them.
- A dialog that changes the book has to pass on what it showed when it opened, as in
  rules/answers.stet.
- form/meaning.stet says what each entry means, for the claims to judge the reader by, so a new
  field belongs there too. It and the other spec functions repeat the code on purpose, and mustn't
  be merged with it.
- The page's tests share screens/steps.tests and screens/loads.tests, and all share
  rules/fixtures.tests.

The page uses Stet's look, icons, dialogs, menus, tabs, toasts, file button and data_table. It
doesn't use data_table on a ticket or a statement, which has to print every row in a set order. It
has no combobox for seals, since a suggested number could be picked without looking at the seal. It
has no drop zone or upload queue, since a backup is one file that's never sent, and no tooltips,
since hints have to show on a phone.
