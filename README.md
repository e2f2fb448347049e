# Oil Tank Run Ticket

When a truck collects oil from a small lease, the pumper writes a run ticket. This page turns his
readings into net barrels, checks the chain of valve seals, and prints the ticket with every
calculation shown. The lease, its three tanks and all the tables are made up, so it isn't for a real
sale. It's written in Stet, whose pages are experimental, and has only been tried in Chromium.

    stet run --watch    # serves it at http://127.0.0.1:8080, and needs Node 22.15 or later
    stet prove          # proves the claims
    stet test           # runs the tests, some of which need Chromium
    stet release        # writes site/dist, for a static host that sends index.html for any path

- **New ticket.** Choose a tank and fill in the form, or use *Try an example*. The drawing, the sum
  and the comparison with the previous ticket follow as you type.
- **Ticket book.** Open a ticket to print or void it, or download a list of them as CSV. The book
  begins with nine samples, and *Start over* empties it.
- **Seal chain** follows each valve's seals from ticket to ticket.
- **Tables** has every entry of the tank tables and the correction table.

There's no server. Tickets and a half-filled form are kept in the browser, and go if its data is
cleared. The CSV is a summary, and can't be loaded back.

## Open questions

The brief leaves these open. This is what the page does for now.

- **Can a load be rejected after it's on the truck?** The page assumes not. The sample is tested
  first, so a rejected ticket has no closing gauge and sells nothing.
- **How are two temperatures used?** Each gauge is corrected by its own. A small drop in a tank that
  has cooled could then come to no barrels, or fewer, so such a ticket is refused.
- **How is a slip mended?** A tank's latest ticket can be voided, with a reason, and written again.
  It stays in the book, but leaves the totals and the chain of seals.

## The rules

- Depths are whole quarter inches. Each goes through its own tank's table before any subtraction.
- Net barrels are the opening barrels at 60 °F, less the closing barrels at 60 °F, less sediment and
  water. Each line is rounded to a hundredth, with halves going up.
- A load above 1.00% sediment and water can't be accepted. One at exactly 1.00% can.
- A seal that isn't the one last left on that tank needs an explanation, with at least one letter or
  digit. Case, spaces and hyphens in a seal's number don't count, but zeros at its front do.
- An accepted load needs a new seal. A rejected one needs a reason, and may leave the seal uncut.
- Temperatures are whole degrees from -20 to 160 °F, and a ticket can't be dated after today.
- These get a warning on the form and the ticket, but aren't refused: a tank that's lower than it was
  left, a swing of over 25 °F, sediment that's up by over 0.50 points, and a date before the previous
  ticket's. The form also points out a seal that has been used, or belongs to another tank.

## What's proved

- A depth in feet, inches and quarters is held as the right number of quarter inches, and reads back
  the same.
- In each tank's table, deeper always means more barrels. In the correction table, warmer always
  means a smaller factor, and only 60 °F has a factor of 1.
- A sale looks up both depths in its own tank's table, corrects each, and then subtracts. Both
  corrections and the deduction are rounded to the nearest hundredth, and net plus deduction is gross.
- An accepted load comes to more than nothing, and to no more than the tank held at 60 °F. A
  rejected or a void ticket counts for nothing.
- No accepted ticket is above 1.00% sediment and water.
- Wherever a seal changes between one of a tank's tickets and its next, leaving out void ones, the
  later ticket has an explanation.
- The book takes a good load: one within the limit and the table, with its seals in order, that draws
  at least a third of the tank's height. Smaller loads are only tested.
- Ticket numbers have no gaps or repeats. Issuing adds just that ticket, a refusal changes nothing,
  and voiding changes only that ticket's mark.
- The function that replaces the whole book only runs after a yes. This rests on Stet's experimental
  model of a page, and the *Start over* menu itself is only tested.

## What's only tested

The tables' actual figures; reading what's typed, including seal numbers and what counts as an
explanation; the need for a new seal; which ticket may be voided; the comparisons and warnings; the
totals and the CSV; saving, damaged or full storage, and two tabs at once; and all that's drawn or
printed. Printing is tested through the print styles, and not on paper.

A browser has no lock on its storage, so if two tabs save within a few milliseconds of each other, one
change can be lost.

## The code

In site/src, rules/ has the rules and their claims, and form/ reads what's typed. Neither has any
state. office.stet keeps the book, pad.stet keeps the form, and screens/ and parts/ draw them.

The page uses Stet's look, icons, dialogs, menus, tabs and toasts, and its data_table for the book and
the tables. It leaves out these parts:

- data_table for the calculation and the comparison, which are a few fixed lines of a printed document
  that mustn't be sorted or turned into cards.
- combobox for seals, since a suggested number could be picked without looking at the seal.
- tooltips, since the hints have to show on a phone.
