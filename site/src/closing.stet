// The months that are being closed. Their gauges are saved at each key, and every tab shares them.
import storage
import time { YearMonth }
import widgets/toasts
import ./calendar
import ./form/drafts { Draft, Field, GaugeFields }
import ./form/gaugings { Gaugings }
import ./office
import ./rules/months
import ./rules/refusals { Refusal }
import ./rules/seals { Words }
import ./rules/statements { Statement }
import ./rules/tanks { Tank }

live saved = storage.slot("month-gauges", Gaugings {}, area: :unsent)
var sent_month: YearMonth? = none

pub live is_unsaved = @saved.has_failed

// Only the first month to be closed needs the gauges at its start.
pub live needed: List<GaugeFields> = if office.book.months.closed.is_empty() {
  [drafts.opening, drafts.closing]
} else {
  [drafts.closing]
}

pub fn draft(month: YearMonth, tank: Tank) -> Draft {
  @saved.value.draft(month, tank, office.book.months)
}

pub fn enter(month: YearMonth, tank: Tank, field: Field, text: Str) {
  @saved.change(it => it.enter(month, tank, field, text))
}

// A blank field isn't a mistake until the pumper tries to close the month.
pub fn problem(month: YearMonth, tank: Tank, field: Field) -> Text? {
  entries = draft(month, tank)
  if @sent_month != month and entries.text(field).is_blank() { return none }
  @needed.filter_map(fields => gaugings.read_gauge(entries, fields).problems.get(field)).first()
}

// Returns the statement that the month would have if it were closed now, or else shows why not.
pub fn propose(month: YearMonth) -> Statement? {
  @saved.read_again()
  book = office.read_afresh() else {
    toasts.show(Refusal.book_is_damaged(:close).describe(), kind: :error)
    return none
  }

  if book.months.obstacle_to(month, calendar.today) is some(obstacle) {
    toasts.show(months.describe_obstacle(month, obstacle), kind: :error)
    return none
  }

  @sent_month = month
  if @saved.value.close(month, book.months) is some(close) {
    return statements.preview(book, close)
  }

  focus_first_problem(month)
  none
}

fn focus_first_problem(month: YearMonth) {
  for fields in @needed {
    for tank in Tank.all {
      for field in [fields.feet, fields.inches, fields.temperature] {
        if problem(month, tank, field) is not none {
          return Window.focus("field-{tank.name}-{field.name}")
        }
      }
    }
  }
}

// Closes the month, unless its statement would now differ from the one that was agreed to.
pub fn close_as(agreed: Statement) -> Bool {
  @saved.read_again()
  month = agreed.month
  close = @saved.value.close(month, office.book.months) else return false
  is_closed = office.close_month(close, agreed) catch _ { false }

  // If the close couldn't be saved, the gauges will be wanted again after a reload.
  if is_closed and not office.is_unsaved { forget(month) }
  is_closed
}

pub fn reopen(shown: Statement, reason: Words) -> Bool {
  is_reopened = office.reopen_month(shown, reason)

  // What was typed before a backup was loaded mustn't hide the gauges that are now offered.
  if is_reopened { forget(shown.month) }
  is_reopened
}

fn forget(month: YearMonth) {
  @saved.change(it => it.forget(month))
  @sent_month = none
}
