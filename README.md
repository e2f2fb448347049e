# Oil Tank Run Ticket

When a truck collects oil from a small lease, the pumper writes a run ticket. This page turns his
readings into net barrels, checks the chain of valve seals, and prints the ticket with every
calculation shown. It also closes each month, with a statement of the oil sold and produced. The lease,
its three tanks and all the tables are made up, so it isn't for a real sale. It's written in Stet,
whose pages are experimental, and has only been tried in Chromium.

    stet run --watch    # serves it at http://127.0.0.1:8080, and needs Node 22.15 or later
    stet prove          # proves the claims
    stet test           # runs the tests, some of which need Chromium; --scripts adds those in test/
    stet release        # writes site/dist, for a static host that sends index.html for any path

- **New ticket.** Choose a tank and fill in the form, or in a practice book use *Try an example*. The
  drawing, the sum and the comparison with the previous ticket follow as you type.
- **Ticket book.** Open a ticket to print it, void it or correct its sediment. Save or load a backup,
  or download a list of the tickets as CSV. A first visit opens a practice book of nine samples, and
  *Start over* replaces it.
- **Months.** Open a month to print its statement, close it with the tanks' gauges, or reopen it.
- **Seal chain** follows each valve's seals from ticket to ticket.
- **Tables** has every entry of the tank tables and the correction table.

There's no server. The book and any half-filled forms are kept in the browser. They outlast a crash,
and go if its data is cleared, so save a backup. The CSV is a summary, and can't be loaded back. If
something can't be saved, the page says so, and has the browser ask before the tab is closed, which a
phone may not do.

## The rules

The owner has settled these. Eleven must always hold:

- No ticket is issued that fits a seal which the book already counts as used.
- Loading a backup gives back exactly the book that was saved, and a refused or declined load changes
  nothing.
- A practice ticket never passes for a real one.
- While a month stays closed, nothing on its statement changes.
- Every ticket is on exactly one month's statement, so the months' net barrels add up to the book's
  total.
- Each closed month after the first opens with exactly the stock that the one before closed with.
- A correction never changes a gauge, a seal or another ticket.
- A corrected ticket always prints the figure that was first written, and every correction since.
- A yes only changes the ticket, month or book that was asked about.
- No ticket is issued, and no month is closed, for a date before 2000.
- Searching for a seal, typed in any way that the form takes it, finds every ticket that has it.

### Tickets

- Depths are whole quarter inches. Each goes through its own tank's table before any subtraction.
- Net barrels are the opening barrels at 60 °F, less the closing barrels at 60 °F, less sediment and
  water. Each line is rounded to a hundredth, with halves going up.
- Each gauge is corrected by its own temperature. A small drop in a tank that has cooled could then
  come to no barrels, or fewer, so such a ticket is refused.
- A rejected load stays in the tank, so its ticket has no closing gauge and sells nothing.
- A load above 1.00% sediment and water can't be accepted. One at exactly 1.00% can.
- A seal that isn't the one last left on that tank needs an explanation, with at least one visible
  letter or digit. Case, spaces and hyphens in a seal's number don't count, but zeros at its front do.
- *Write it again* brings back the explanation only if the book expects the same seal as it did then.
- An accepted load needs a new seal. A rejected one needs a reason, and may leave the seal uncut.
  If it has a new seal, the next ticket expects that one.
- A seal is fitted only once, whether the load is accepted or rejected. The three first seals count as
  used, and so does any that a ticket which isn't void has as found or fitted, on any tank. The form
  names the earliest such ticket, or else the tank. Any seal may still be found, with an explanation.
- **A load that's entered twice with different seals isn't caught.**
- Only a tank's latest ticket can be voided, with a reason. It stays in the book, and can be written
  again, but leaves the totals and the chain of seals, along with any break that it recorded.
- The printed ticket has all that was entered, every step of the calculation, and each warning. It
  only leaves out a rejected load's closing gauge, an accepted load's reason for rejection, and the
  explanation of a seal that turned out to match.
- Notes have no limit, so a ticket may run to more than one sheet. Its number, and a practice ticket's
  mark, are printed with the signatures, on their sheet.
- Temperatures are whole degrees from -20 to 160 °F.
- A ticket can't be dated before January 1, 2000, or after today. The reason is given beside the date.
- These get a warning on the form and the ticket, but aren't refused: a tank that's lower than it was
  left, a swing of over 25 °F, sediment that's up by over 0.50 points, and a date before the previous
  ticket's. The form also points out a found seal that belongs to another tank.
- An accepted load whose two temperatures differ by more than 10 °F, either way, gets a warning on the
  form and the ticket, even if it's the tank's first. It isn't refused, and no figure changes.

### Correcting sediment

- *Correct sediment* gives an accepted ticket that isn't void the figure from the buyer's lab, even if
  later tickets follow it. It takes a percentage, typed as on the form, and a reason, as for a void.
- The figure that the ticket already has is refused. So is any correction while the saved book is
  damaged, or once another tab has voided the ticket. Every refusal says why, and changes nothing.
- A figure above 1.00% is refused, since no accepted ticket may be above the buyer's limit.
- A ticket in a closed month can't be corrected until that month is reopened, since its statement
  would change. One in an earlier month that isn't closed can be, though it can't be voided.
- The ticket keeps its number, date and gross barrels. Its sediment and water, and net barrels, are
  worked again from the latest figure. The book's list, its total, the CSV and the statement follow,
  and *Write it again* brings back that figure, for a ticket with no corrections.
- It prints "Corrected" at the top, even if it's void or back at its first figure. It lists each
  correction in order, with the percentage and net barrels before and after, and the reason.
- Comparisons between tickets, and their warnings, use the figures that were first written.
- Corrections are kept with the book, and go into its backup. One on a rejected load, above 1.00% or
  to the figure before it breaks a rule. The samples, and earlier books and backups, have none.

### Months

- Any calendar month up to this one has a statement. It lists each tank's tickets that are dated in
  the month, by date and then number, and adds up their printed gross barrels, sediment and water, and
  net barrels. Rejected and void ones count as 0.00. Until it's closed, that's all, marked "Not closed".
- A later month has a statement only if the book has a ticket in it or has ever closed it, as it may
  after a clock was wrong. That ticket would otherwise be on none.
- A month that's over is closed with each tank's depth and temperature at its end, within a ticket's
  limits. A tank may be empty. While no month is closed, any that's over may be the first, and also
  needs the gauges at its start. After that only the next can be closed, even if it has no tickets.
- No month before January 2000 can be closed, and its screen says why.
- The figures are shown, and the month is closed only after a yes. If another tab changes its
  statement or its gauges meanwhile, the question is asked again.
- A closed statement adds each tank's opening and closing stock at 60 °F, worked and rounded as on a
  ticket. Barrels produced are closing stock plus net barrels sold, less opening stock, and may be
  negative. The lease's figures are the sums of the tanks'.
- If a tank's closing stock plus its gross barrels is less than its opening stock, the question and
  the statement warn that oil is unaccounted for. It isn't refused.
- A month's gauges don't affect any ticket's comparison, or the seals.
- No ticket dated in or before a closed month can be issued or voided, whether it's accepted or
  rejected. The form and the ticket's screen say so, and name the latest closed month.
- Only the latest closed month can be reopened, with a reason, as for a void. Its gauges are then
  offered again. If it's no longer the first, it opens with the stock of the month before, as any does.
  When it's closed again, its statement says "Revision 2", then 3 and so on, with every reason in order.
- Half-entered gauges are kept for each month, and outlast a reload. They also outlast *Start over*
  and loading a backup. They go when their month is reopened, or when its close is saved.
- A practice book's statements print "Practice statement, not for reporting" at the top and the end.

### The book

- A book that begins with the samples is a practice book, whatever is added to it. Every screen says
  so, and offers to start an empty one. Each of its tickets prints "Practice ticket, not a sale".
  Each row of its CSV says that too, and the names of its CSV and its backup begin with "practice-".
- A book that begins empty is real. It has neither mark, and doesn't offer *Try an example*.
- The search finds a ticket if each word is in one of its columns, or is part of a seal that it found or
  fitted, even if it's void. In a seal, case and hyphens don't count, and a space only begins another
  word. Zeros at the front count, so AB-4817 doesn't find AB-04817, though 4817 is a part of it.
- *Start over* asks first, giving how many tickets the book has and whether it's for practice, and
  numbers from 1001 again.
- A backup is one file with the whole book, including its voids and whether it's for practice. One
  that's damaged, breaks a rule or isn't a book is refused. Otherwise the page asks, giving how many
  tickets the book and the file each have, and whether the file is a practice book. A yes replaces the
  book. Books are never merged.
- The form keeps its readings through *Start over* and loading a backup. But when a real book takes
  over, a form that began as an example is emptied, names included, however it has been edited. So is
  one that began as a practice ticket written again.
- A form that follows one of those, after *Issue ticket* or *Clear the form*, counts as blank. It only
  loses the pumper's name that was carried over, unless that has been typed again. A form that was
  saved before this rule counts as typed from blank.
- Closes and reopenings are kept with the book, go into its backup, and are erased by *Start over*.
  Both questions say how many months this book has closed, if any. A gap between closed months, or an
  impossible gauge, breaks a rule. The samples, and books and backups from before there were months,
  have none closed.
- While the saved book is damaged, a backup can be loaded, which ends that, but can't be saved. No
  month can be closed or reopened.
- No screen calls a damaged book a practice book, or offers *Start an empty book*. The samples that
  stand in keep their other practice marks, and a screen with no mark of its own prints that they're
  samples. *Start over* says that it erases the damaged book, and to download that first.
- A book that was saved before there were practice books counts as real. It opens, and can be backed
  up and loaded, with the same figures, even if it reuses a seal. Its tickets may now show the warning
  about their two temperatures.
- A book or a backup that already has a ticket or a close from before 2000 still opens, so that the
  ticket can be voided or the month reopened. *Write it again* is refused until the date is changed.

### While a question is open

- A correction or a void is refused, saying why, if another tab has put a different ticket under its
  number. That goes by the ticket as it was first written, including which ticket it follows. So other
  work in the book, or another correction of the same ticket, doesn't stop it. If the number has gone
  from the book, so does the dialog, and the screen says that there's no such ticket.
- A reopening is refused, saying why, if anything on its month's statement has changed.
- All three are refused if the book has gone from practice to real, or from real to practice.
- *Start over* and loading a backup ask again if the book has changed at all, even if it's damaged.
- A browser has no lock on its storage, so if two tabs save within a few milliseconds of each other,
  one change can be lost. In Chromium that happened at 5 ms apart, and not at 10.

## What's proved

The proofs are about one book, and the figures and words that are worked out from it. They don't show
that it's safely saved, that two tabs agree, or what's drawn and printed. One more gap touches
several of the rules below. Finding the ticket that came before an issued one is only tested. Its
printed comparison, the seal that it shows as expected, and the explanation that *Write it again* brings
back all depend on that.

### From the form's entries to a run

A run is one visit by a truck, with all that its ticket records.

- Each part of a run is what its own field holds: the tank, the date, each depth to the quarter inch,
  the temperatures, the sediment, the outcome and its reason, both seals, the explanation, the names
  and the remarks. A new seal is kept on a rejected load too.
- A seal's number keeps every letter and digit, in order. An explanation, a reason or a name is taken
  just when it has a visible letter or digit, going by Unicode's tables.
- The form gives a run just when the book would take it and it isn't dated after today, so never for a
  date before 2000. Otherwise it names a problem.
- A finished form shows that run's own sum, readings and warning about the two temperatures. What an
  unfinished one shows is only tested.
- *Write it again* fills in the same run, on that day or later. This holds so long as the book expects
  the same seal, the new seal is unused, and the date isn't before 2000 or locked by a closed month.
  If the book expects another seal, the explanation is left out.
- For a corrected ticket, it fills in the latest sediment. Issuing that form is only tested.
- An example is marked as made up, and typing neither removes that mark nor adds it. Emptying a form
  for a real book removes just what's marked. Doing so when a real book takes over, and marking a practice
  ticket that's written again or a name that's carried over, are only tested.

It's only tested that the form is given what was typed, the current book and today's date.

### The run and the book

- A depth in feet, inches and quarters is held as the right number of quarter inches, and reads back
  the same.
- In each tank's table, deeper always means more barrels. In the correction table, warmer always
  means a smaller factor, and only 60 °F has a factor of 1.
- A sale looks up both depths in its own tank's table, brings each to 60 °F, and then subtracts. Those
  two figures and the deduction are rounded to the nearest hundredth, and net plus deduction is gross.
- An accepted load comes to more than nothing, and to no more than the tank held at 60 °F. A
  rejected or a void ticket counts for nothing.
- No accepted ticket is above 1.00% sediment and water, as first written or as corrected.
- Wherever a seal changes between one of a tank's tickets and its next, leaving out void ones, the
  later ticket has an explanation.
- Every accepted ticket has a seal fitted, which isn't the one that it removed. After any ticket is
  issued, the book expects the seal that it left, and other tanks' seals stay as they were. Which seal
  it expects after a void is only tested.
- No ticket is issued that fits a used seal, so no load is sold with the same two seals as a ticket
  that isn't void. This is about issuing, and a book that's opened or loaded may already reuse one.
- Looking up a used seal finds the earliest ticket that has it and isn't void, or else its tank.
- The book takes a run just when it keeps the rules on depths, sediment and seals, isn't dated
  before 2000 or in or before a closed month, and was checked against its tank's latest ticket. Telling
  it which ticket the form showed is only tested.
- No change to a book adds a ticket or a close that's dated before 2000. A book that's opened or loaded
  may already have one.
- A load that draws at least a third of the tank's height is never refused as mere cooling.
- A ticket can be voided just when it's the latest of its tank's that isn't void, and isn't dated in
  or before a closed month.
- A book's ticket numbers have no gaps or repeats. Issuing adds just that ticket, a refusal changes
  nothing, and voiding only marks that ticket as void.
- The samples make a practice book with no month closed, and no ticket, void, correction, close or
  reopening changes which kind a book is. Showing and printing the marks is only tested.
- A backup's text reads back as exactly the book that it was written from, if the browser parses JSON
  as Stet does. Downloading it, choosing the file and putting that book in place are only tested.
- *Start over* and loading a backup only replace the book after a yes, and loading saves nothing before
  that. This rests on Stet's experimental model of a page. The *Start over* menu, the questions' words,
  asking a second time, and that nothing else saves over a damaged book, are only tested.

### Corrections

- A ticket can be corrected just when it's accepted, isn't void and isn't in a closed month, and the
  figure is new and at most 1.00%. A refusal changes nothing. Which reason it gives, the refusal for a
  damaged book, and reading the dialog's two fields are only tested.
- A correction is added to the ticket with its number. It changes no gauge, seal, month's close or
  other ticket.
- No ticket, void, correction, close or reopening changes the run that was first written on a ticket,
  or any correction that it has. *Start over* and loading a backup aren't covered.
- A ticket's barrels in the book's list, the total and its statement are worked from its latest
  figure, with the same gross barrels as at first.
- A ticket's list of corrections begins at the figure that was first written. It has every one in
  order, with its reason, and the percentage and net barrels before and after. Printing that list, the
  word "Corrected" and the new calculation, and comparing by the first figures, are only tested.

### Months

- No ticket, void, correction, close or reopening changes anything on the statement of a month that
  stays closed. *Start over* and loading a backup replace the whole book, and aren't covered.
- Each ticket is listed once, on its own month's statement and under its own tank, and on no other.
  The statements of the months in the list add up to the book's total.
- A tank's tickets are in order of date and then number, each with its status and its own figures, or
  0.00 if it's rejected or void. A tank's totals add those up, and the lease's add up the tanks'.
- Closed months have no gap, and each after the first opens with exactly the stock that the one before
  closed with, in each tank and for the lease.
- A statement has stock and production just when its month is closed. Each tank's stock is worked from
  its own gauges as on a ticket. What it produced, and when it's warned of, are as the rules say. The
  warning's words are only tested.
- The rule for closing allows a month just when it's over, isn't before 2000, and is the first to be
  closed, or the next with its stock carried over. The rule for reopening allows just the latest closed
  month. That the book closes a month by that rule is only tested.
- Closing or reopening a month changes no ticket.
- The rule for reopening keeps each reason, in order. Finding a month's reasons for its statement, the
  revision's number, and offering the gauges again, are only tested.
- A gauge is read just as it was entered, and is refused just when it's outside a ticket's limits. A
  close has each tank's own gauges. Holding what's typed for each month is only tested.
- A month is closed with exactly the statement that was agreed to, or else the book doesn't change.
  Showing that statement in the question, waiting for the yes, and asking again are only tested.

### A yes to a void, a correction or a reopening

- A void or a correction changes no ticket but the one that was shown, as it was first written, and only
  in a book of the same kind. It's taken whenever that ticket is still there and the rules allow it.
- A reopening is taken just when its month is the latest closed one, and has the statement that was
  shown. It changes no ticket, and no other month's close.
- A refusal changes nothing. Its words, and that a dialog holds on to what it showed when it opened,
  are only tested.

### From a run to the words and figures

- A depth is written as its own feet, inches and fraction.
- A sale's calculation has all nine lines, each with the right label and figure, and a rejected
  load's ends in 0.00. The working beside each figure is only tested.
- Each of the comparison's five warnings is given just when its rule says, in its exact words. The
  readings and differences beside them are only tested.
- The warning about a load's two temperatures is given just when it's accepted and they're over 10 °F
  apart, in its exact words. A change that gets no warning moves the closing barrels by less than 2.
- Looking up a number finds that ticket, and its status is void, accepted or rejected as it should be.
- The book's list has every ticket with its latest sediment and its net barrels, and the total is the
  sum of those barrels.

## What's checked as it runs

A saved book is checked against the rules on numbers, depths, sediment, corrections and seals when it's
loaded. So are its closed months, for a gap, an impossible gauge, or stock that isn't carried over. If
it breaks a rule, the page says so, shows the samples in its place, and offers it for download. Nothing
can be issued, voided, corrected, closed or reopened until a backup is loaded or *Start over* is chosen.

A backup is checked against the same rules, and is also refused if it has a field that a book doesn't,
since a damaged name could otherwise drop a void, a correction, a close or the practice mark. The saved
book isn't checked for that. Neither check asks whether a seal is reused or a date is before 2000, or
notices an edit that keeps the rules.

## What's only tested

- **The controls:** that each fills its own field, that the buttons pass on the right run, that
  Enter only issues a ticket on its button, and that a new form keeps only the tank and the pumper.
- **The search.** A test draws seals, and types all or part of each with drawn case, spaces and hyphens.
- **A question that's left open.** A test puts each of the six questions that can change the book, and
  has another tab change it meanwhile in each of eight ways.
- **An example and a real book.** A test draws sessions of examples, typing and clearing, and reads the
  form once a real book has taken over.
- **The printout.** Tests issue an accepted load and a rejected one, void one, correct another, and read
  each back under the print styles. test/ink.mjs looks at the pixels of two tickets, one corrected, and
  a statement, in light and dark mode, for text that's pale, clipped or off the sheet. test/sheets.mjs
  prints tickets with notes of many lengths to PDF, on letter and A4, and reads the sheet that's
  signed. It also reads back a ticket with 200 corrections.
  test/statements.mjs prints statements of up to 1,000 tickets on letter, and reads their rows and
  marks. Nothing is tested on paper.
- **A statement on a phone.** test/gutters.mjs measures the space between its columns at 390 pixels
  wide, and checks that nothing scrolls sideways, with totals of up to five digits before the point.
- **The rest:** the tables' actual figures; the wording of the forms' problems and of the lock; the
  caution about another tank's seal; the counts and the CSV; saving, damaged or full storage, refusing
  a bad backup, an earlier build's book, a simulated crash, and two tabs at once; and all that's drawn.

## The code

In site/src, rules/ has the rules and their claims, and form/ reads what's typed. Neither has any
state. office.stet keeps the book, pad.stet keeps the ticket's form, closing.stet keeps a month's
gauges, and screens/ and parts/ draw them. form/meaning.stet says what each entry means, for the claims
to judge the reader by, so a new field belongs there too. A dialog that changes the book has to pass on
what it showed when it opened, as those in rules/answers.stet do.

The page uses Stet's look, icons, dialogs, menus, tabs and toasts, the file button from uploads, and
its data_table for the book, the list of months and the tables. It leaves out these parts:

- data_table for the calculation, the corrections and the comparison, which are fixed lines of a
  printed document that mustn't be sorted or turned into cards.
- data_table for a statement, which has to print every row in its set order, with its totals. That
  table is either in pages or draws only the rows in view.
- combobox for seals, since a suggested number could be picked without looking at the seal.
- uploads' drop zone and queue, since a backup is one file that's read in the browser and never sent.
- tooltips, since the hints have to show on a phone.
