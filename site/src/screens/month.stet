import icons { Icon }
import time { YearMonth }
import ../calendar
import ../month_pad
import ../office
import ../parts/frame { Frame }
import ../parts/month_form { MonthForm }
import ../parts/reason_dialog { ReasonDialog }
import ../parts/statement_paper { StatementPaper }
import ../rules/dates { month_title }
import ../rules/statements { Statement }

pub view MonthScreen(month: YearMonth) at "/months/{month}" in Frame {
  <title>"Statement for {month_title(month)}"</title>
  if statements.has_statement(office.book, month, calendar.today) {
    <div class="desk">
      <Toolbar month={month}/>
      match office.book.months.obstacle_to(month, calendar.today) {
        none => <MonthForm month={month}/>
        some(:already_closed(_)) => {}
        some(obstacle) => <p class="alert screen-only">{obstacle.describe()}</p>
      }
      <StatementPaper statement={Statement(office.book, month)}/>
    </div>
  } else {
    <h1>"{month_title(month)} hasn't begun"</h1>
    <p><a href="/months">"Choose another month"</a></p>
  }
}

view Toolbar(month: YearMonth) {
  var is_reopening = false

  <div class="row screen-only">
    <button class="primary" on.click={Window.print()}><Icon name={icons.printer}/>"Print"</button>
    if office.book.months.can_reopen(month) {
      <button class="end" on.click={@is_reopening = true}>"Reopen this month"</button>
    } else if office.book.months.close_of(month) is not none {
      <small class="end muted">"A later month is closed, so this one can't be reopened."</small>
    }
  </div>
  if @is_reopening {
    <ReopenDialog month={month} on.close={@is_reopening = false}/>
  }
}

view ReopenDialog(month: YearMonth, on.close) {
  var shown = Statement(office.book, month)  // This stays as it was when the dialog opened.

  <ReasonDialog
    title="Reopen {month_title(month)}"
    detail="Its tickets can then change. When it's closed again, its statement is marked as a revision."
    printed_on="statement"
    accept="Reopen it"
    make_change={reason => month_pad.reopen(@shown, reason)}
    on.close={on.close()}
  />
}
