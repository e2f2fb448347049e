import icons { Icon }
import time { YearMonth }
import ../calendar
import ../office
import ../parts/closing_form { ClosingForm }
import ../parts/frame { Frame }
import ../parts/statement_paper { StatementPaper }
import ../rules/months
import ../rules/statements { Statement }

pub view MonthScreen(month: YearMonth) at "/months/{month}" in Frame {
  <title>"Statement for {months.title(month)}"</title>
  if statements.has_statement(office.book, month, calendar.today) {
    <div class="desk">
      <Toolbar/>
      match office.book.months.obstacle_to(month, calendar.today) {
        none => <ClosingForm month={month}/>
        some(:already_closed) => {}
        some(obstacle) => <p class="alert screen-only">
          {months.describe_obstacle(month, obstacle)}
        </p>
      }
      <StatementPaper statement={Statement(office.book, month)}/>
    </div>
  } else {
    <h1>"{months.title(month)} hasn't begun"</h1>
    <p><a href="/months">"Choose another month"</a></p>
  }
}

view Toolbar() {
  <div class="row screen-only">
    <button class="primary" on.click={Window.print()}><Icon name={icons.printer}/>"Print"</button>
  </div>
}
