# Reviews

## 2027-01-08, of eb9fa85, after "Correct sediment"

### Bugs, worst first

**1. A correction or a void can land on a different ticket, if another tab replaces the book.**

- *Input.* In an empty book, issue 1001 on Tank 101: 12 ft 7 in at 72 °F to 1 ft 5 in at 68 °F, 0.35%,
  48101 removed and 48104 fitted, for 154.88 barrels. Save a backup, and start over with the samples.
  In one tab, open sample 1001, press *Correct sediment*, and type 0.90 and "Just practising". In a
  second tab, load the backup. Go back to the first, and press *Correct it*.
- *Right answer.* It's refused, with a reason, or the dialog goes, since the ticket that it was begun
  on is no longer in the book. README.md says that a correction never changes another ticket.
- *What it did.* The dialog stayed open with what was typed, and only its "It now has 0.30%" turned to
  0.35%. The real 1001, which is another load, went from 154.88 to 154.02, with no warning. It now prints
  "Corrected" and "Just practising", which no later correction removes.
- *A void does the same.* Begin to void a trial ticket 1001 in an otherwise empty book, load that backup
  in a second tab, and press *Void it*. The real sale was voided, and the total went to 0.00.

**2. A two-digit year is refused at first, but is issued after a reload, and the sale misses its month.**

- *Input.* On March 1, 2027, in an empty book, fill in the load above, and type the date as 2/20/27.
  *Issue ticket* is stopped with "Value must be 01/01/1000 or later." Reload, or open *Seal chain* and
  come back, and press it again.
- *Right answer.* It's refused again. README.md gives no earliest date, but this is the same form that
  was just refused, and nobody sold oil in the year 27.
- *What it did.* It issued 1001, dated 0027-02-20, with no warning. The ticket prints "Feb 20, 27", which
  reads as 2027. But February 2027's statement has 0.00 sold, and the 154.88 barrels are in a month called
  "February 27". This needs a book with no month closed. If the tank has an earlier ticket, it's still
  issued, with the warning that it's dated before that one.

### For the owner to decide

Each of these was seen, and none breaks a rule in README.md.

- A lab result above 1.00% can't be recorded, so that ticket goes on showing more barrels than the buyer
  pays for. Nor can one for a closed month, until it and every later month are reopened. You haven't
  confirmed either refusal.
- *Start over* doesn't ask again if another tab loads a backup with as many months closed. A yes to
  "Start an empty book", opened over the samples, erased a real book of nine tickets. Should it ask again?
- While one tab has a ticket that it couldn't save, another can issue the same number. Two loads were
  both printable as 1010, and only the second was kept. The first tab does say that it couldn't save.
- If a field's name is damaged in the saved book, the field may be dropped with no notice. Changing one
  letter by hand lost a ticket's corrections, and turned a practice book real. Backups are checked for this.
- A backup with an opening depth edited by 25 inches loads, and its total is 28.96 barrels lower.
- Gauges that were typed for practice are still in the month's form in a new, real book.
- These are settled, and are as README.md says. A load that's entered twice with different seals is sold
  twice. Voiding 1006 takes its broken seal out of the count. Of two corrections that two tabs saved
  2 ms apart, one was lost, and at 10 ms neither was.

### What was tried

All of this was on the built site in Chromium, and found nothing else.

- Three random sessions of 130 steps in two tabs, with issues, corrections, voids, closes, reopenings and
  backups. The tickets, the total, the CSV and the statements agreed with a separate model. One run
  stopped at a ticket that hadn't appeared within 0.3 s, and two repeats of the same steps passed.
- Percentages at and past each limit and in odd forms; names and seals that look like formulas, numbers
  or HTML; six time zones at a month's end; bad addresses; and a statement at 320 to 390 pixels wide.
- Backups that were cut short, doubled, reformatted or wrongly edited, and mending a damaged book.
- Full storage, a killed browser, a frozen tab, and a tab left open on the previous build. That tab says
  that it couldn't save, and the corrections are kept.
- A book of 14,000 tickets. *Seal chain* took 8 s, loading it 2 s, and the rest about a second or less.
- Four slips planted in a copy, which all the claims still passed: the wrong previous ticket, reopenings
  left off a statement, closing a month that isn't over, and refusing to reopen one. The tests weren't run
  on them. README.md now says that those jobs aren't proved.

## 2027-01-08, of 3799aa2, a second look

The code is the same as in the review above, so its two bugs are still open.

### Bugs, worst first

**3. Reopening a month can land on a different book, if another tab replaces the book.** This is like
bug 1, but in a third dialog, which neither that report nor README.md names.

- *Input.* In an empty book, close December 2026 with every gauge at 4 ft 1 in and 50 °F. Save a backup,
  start over with the samples, and close December there too. Press *Reopen this month*, and type "Just
  practising". In a second tab, load the backup. Go back to the first, and press *Reopen it*.
- *Right answer.* It's refused, with a reason, or the dialog goes, since the close that it was begun on
  is no longer in the book.
- *What it did.* The real December was reopened, with no warning. Closed again, its statement prints
  "Revision 2" and "For revision 2: Just practising", which no later close removes.

**4. The book's search doesn't find a seal that's typed with its hyphen, as it was on the form.**

- *Input.* In an empty book, issue 1001 with AB-04817 fitted, and 1002 with AB-04817 removed and
  AB-04818 fitted. The comparison says that the seal matches. In *Ticket book*, search for AB-04817.
- *Right answer.* Tickets 1001 and 1002. README.md says that hyphens in a seal's number don't count,
  and someone who's tracing a seal will copy its number from the seal.
- *What it did.* "No results", as if the book had never had that seal. AB04817 finds both.

**5. Choosing a very large file as a backup is an uncaught error, and not a refusal.** Nothing is lost.

- *Input.* Press *Load a backup*, which offers files of any kind, and choose one the size of a long
  video: 550 MB of random bytes, named .mp4.
- *Right answer.* "That file is damaged, breaks a rule or isn't a ticket book, so nothing has changed",
  as a file of 500 MB gets.
- *What it did.* After about 6 s it threw an uncaught error, and said only "Something went wrong." The
  book was unchanged, and with a 600 MB file, a good backup then loaded without a reload.

### For the owner to decide

Each of these was seen, and none breaks a rule in README.md.

- While a real book is damaged, every screen also says "This is a practice book", and offers *Start an
  empty book*. Its question doesn't say that the damaged book is what goes. A yes erased one of 40
  tickets, along with the button to download it. Should the question say so?
- A copy of a damaged book stays in the browser, even after *Start over*, and no screen offers or removes
  it. For 7,000 tickets it kept 2 MB of the browser's 5.
- Readings from *Try an example* are still on the form after *Start an empty book*. With "A seal that
  doesn't match" and an explanation, one more press issued them as a real 1001, for 154.63 barrels.
- *Another month* takes 26 as the year 26, as in bug 2. "December 26" can be closed as the first month,
  and December 2026 then can't be closed until that's reopened.
- If a void ticket runs to two sheets, the signed one doesn't say "Void". With 500 words of remarks, that
  sheet had the net barrels too, and only their being struck through shows that they don't count.
- Typing 1/2 or 3/4 in *Fraction* does nothing, so someone who doesn't look up leaves it at 0.
- At 320 pixels wide, the question for closing a month cuts off the barrels produced, until it's scrolled
  sideways. It fits at 390.

### What was tried

All of this was on the released site in Chromium, and found nothing else. No wrong figure was seen.

- A clock that's put back by an hour or a month, and then a restart or a kill; a form left open over a
  month's last midnight; and German, Arabic, Persian and Thai browsers.
- A killed browser with several tabs, and a key pressed as it reopens. Storage that's blocked, full, or
  cleared under an open tab. A damaged form, and damaged gauges.
- Losing the network before and after the other screens have loaded. The ticket was kept both times.
- Back with a question open, Back from another site after a second tab's ticket, Enter held down on
  five buttons, a double tap over *Close it*, an input method, and typing while another tab reloads.
- Names and remarks with control characters, half an emoji or a right-to-left mark, through a reload,
  the CSV and a backup. Backups with a byte order mark, in UTF-16, with a field twice, or deeply nested.
- All 1,827 entries of the tank tables and all 181 factors, as drawn, against a separate calculation.
- Sorting, searching, paging and printing the book; a list of 132 months; and each screen and two dialogs
  at 320 and 390 pixels wide, and on a phone held sideways.
