// Every way that a change to the book can be refused, and the words for each. Whatever refuses a
// change fails with one of these, and leaves the book as it was.
import time { YearMonth }
import ./dates { first_day, month_title }
import ./lease
import ./runs { Fault }
import ./volume { Percent }

pub type Attempt = issue | void | correct | close | reopen

// The form asks these same rules before it sends a run, and explains each beside its field. So the
// pumper only meets one as a refusal if his tab has missed a change to the book.
pub type RunProblem =
  | unsound(Fault)
  | too_early
  | seal_not_explained
  | seal_already_used
  | tank_has_moved_on

pub type Refusal =
  | book_is_damaged(Attempt)
  // Another tab has replaced what a question was about.
  | now_real
  | now_practice
  | other_ticket
  | other_statement
  // Issuing a ticket. A void can be locked too.
  | made_up_run
  | unfit_run(RunProblem)
  | locked(latest: YearMonth)
  // Voiding a ticket. A correction can find no such ticket too.
  | no_such_ticket
  | not_latest_ticket
  // Correcting a ticket.
  | not_a_percentage
  | ticket_is_void
  | load_was_rejected
  | month_is_closed(YearMonth)
  | over_sediment_limit
  | same_figure(Percent)
  // Closing a month.
  | month_too_early(YearMonth)
  | month_not_over(YearMonth)
  | already_closed(YearMonth)
  | not_next_month(month: YearMonth, latest: YearMonth)
  | stock_not_carried_over
  | other_figures
  // Reopening a month.
  | not_latest_month

pub fn Refusal.describe(self) -> Text {
  match self {
    :book_is_damaged(attempt) => "{ruled_out(attempt)} while the saved book is damaged."
    :now_real => another_tab_has("replaced the practice book with a real one")
    :now_practice => another_tab_has("replaced the real book with a practice one")
    :other_ticket => another_tab_has("put a different ticket under this number")
    :other_statement => another_tab_has("put a different statement under this month")
    :made_up_run =>
      "A real book has taken over in another tab, so the practice entries have been cleared."
    :unfit_run(_) => "The book has just changed in another tab. Check the seal again."
    :locked(latest) =>
      "{month_title(latest)} is closed, so no ticket dated in or before it can be issued or voided."
    :no_such_ticket => "This ticket is no longer in the book."
    :not_latest_ticket => "This is no longer its tank's latest ticket."
    :not_a_percentage => "Enter a percentage with up to two decimals, such as 0.35."
    :ticket_is_void => "This ticket has been voided, so it can't be corrected."
    :load_was_rejected => "This load was rejected, so it can't be corrected."
    :month_is_closed(month) =>
      "This ticket's sediment can't be corrected until {month_title(month)} is reopened."
    :over_sediment_limit =>
      "An accepted ticket can't be above the buyer's limit of {lease.sediment_limit}%."
    :same_figure(sediment) => "This ticket already has {sediment}%."
    :month_too_early(month) =>
      cannot_close(month, "it's before January {first_day.year}. Check the year.")
    :month_not_over(month) => "{month_title(month)} isn't over, so it can't be closed yet."
    :already_closed(month) => "{month_title(month)} is already closed."
    :not_next_month(month, latest) =>
      cannot_close(month, "only the month after {month_title(latest)} can.")
    :stock_not_carried_over | :other_figures =>
      "Another tab changed this month, so it wasn't closed. Check the figures again."
    :not_latest_month => "This is no longer the latest closed month."
  }
}

table ruled_out(attempt: Attempt) -> Str {
  :issue   => "No ticket can be issued"
  :void    => "No ticket can be voided"
  :correct => "No ticket can be corrected"
  :close   => "No month can be closed"
  :reopen  => "No month can be reopened"
}

fn another_tab_has(deed: Str) -> Text { "Another tab has {deed}, so nothing was changed." }

fn cannot_close(month: YearMonth, why: Str) -> Text {
  "{month_title(month)} can't be closed, since {why}"
}
