// The months that are being closed. Their gauges are saved at each key, and every tab shares them.
import storage
import time { YearMonth }
import ./calendar
import ./form/drafts { Draft, Field, GaugeFields }
import ./form/gaugings { Gaugings, month_end, month_start }
import ./office
import ./rules/refusals { Refusal }
import ./rules/statements { Statement }
import ./rules/tanks { Tank }
import ./rules/words { Words }

live saved = storage.slot("month-gauges", Gaugings {}, area: :unsent)
var sent_month: YearMonth? = none

pub live is_unsaved = @saved.has_failed

// Only the first month to be closed needs the gauges at its start.
pub live needed: List<GaugeFields> = if office.book.months.closed.is_empty() {
  [month_start, month_end]
} else {
  [month_end]
}

pub fn draft(month: YearMonth, tank: Tank) -> Draft {
  @saved.value.draft(month, tank, office.book.months)
}

pub fn enter(month: YearMonth, tank: Tank, field: Field, text: Str) {
  @saved.change(it => it.enter(month, tank, field, text))
}

// A blank field isn't a mistake until the pumper tries to close the month.
pub fn problem(month: YearMonth, tank: Tank, field: Field) -> Text? {
  entries = draft(month, tank)
  if @sent_month != month and entries.text(field).is_blank() { return none }
  @needed.filter_map(fields => gaugings.read_gauge(entries, fields).problems.get(field)).first()
}

// Returns the statement that the month would have if it were closed now, or none if a gauge has a
// problem, which is then shown beside its field.
pub fn propose(month: YearMonth) -> Statement? {
  @saved.read_again()
  book = office.read_afresh() else fail Refusal.book_is_damaged(:close)
  if book.months.obstacle_to(month, calendar.today) is some(obstacle) { fail obstacle }

  @sent_month = month
  if @saved.value.close(month, book.months) is some(close) {
    return statements.preview(book, close)
  }

  focus_first_problem(month)
  none
}

fn focus_first_problem(month: YearMonth) {
  for fields in @needed {
    for tank in Tank.all {
      for field in [fields.feet, fields.inches, fields.temperature] {
        if problem(month, tank, field) is not none {
          return Window.focus("field-{tank.name}-{field.name}")
        }
      }
    }
  }
}

// Closes the month, unless its statement would now differ from the one that was agreed to.
pub fn close_as(agreed: Statement) {
  @saved.read_again()
  close = @saved.value.close(agreed.month, office.book.months) else fail Refusal.other_figures
  office.close_month(close, agreed)

  // If the close couldn't be saved, the gauges will be wanted again after a reload.
  if not office.is_unsaved { forget(agreed.month) }
}

pub fn reopen(shown: Statement, reason: Words) {
  office.reopen_month(shown, reason)

  // What was typed before a backup was loaded mustn't hide the gauges that are now offered.
  forget(shown.month)
}

fn forget(month: YearMonth) {
  @saved.change(it => it.forget(month))
  @sent_month = none
}
