// The gauges for closing a month, and the question that follows them.
import time { YearMonth }
import widgets/dialog
import widgets/toasts
import ../form/gaugings
import ../month_pad
import ../rules/dates { month_title }
import ../rules/refusals { Refusal }
import ../rules/statements { Statement }
import ../rules/tanks { Tank }
import ./entries { GaugeEntry }
import ./statement_paper { Balances }

pub view MonthForm(month: YearMonth) {
  // This holds still while the question is open, so that a yes is to the figures that were read.
  var asked: Statement? = none
  var times_asked = 0

  fn ask(times: Int) {
    @times_asked = times
    @asked = month_pad.propose(month) catch refusal { return give_up(refusal) }
  }

  fn close_as(agreed: Statement) {
    month_pad.close_as(agreed) catch refusal {
      // If just the figures have changed, the month can still be closed with the new ones.
      if refusal is :other_figures | :stock_not_carried_over { return ask(@times_asked + 1) }
      return give_up(refusal)
    }

    @asked = none
  }

  fn give_up(refusal: Refusal) {
    toasts.show(refusal.describe(), kind: :error)
    @asked = none
  }

  <form class="card screen-only" on.submit={ask(1)}>
    for fields in month_pad.needed key fields.name {
      <h2>"Gauges at the {gaugings.moment_of(fields)} of {month_title(month)}"</h2>
      for tank in Tank.all {
        <div class="tank">
          <h3>{tank.title()}</h3>
          <GaugeEntry fields={fields} form={:month(month, tank)}/>
        </div>
      }
    }
    <footer><button class="primary">"Close {month_title(month)}"</button></footer>
  </form>
  if @asked is some(statement) {
    // Each asking is a new dialog, so a double click or a second Enter isn't a yes to new figures.
    <Question
      key={@times_asked}
      statement={statement}
      is_repeated={@times_asked > 1}
      on.yes={close_as(statement)}
      on.no={@asked = none}
    />
  }
}

view Question(statement: Statement, is_repeated: Bool, on.yes, on.no) {
  month = month_title(statement.month)

  <dialog.AlertDialog class="question" aria-label="Close {month}?" on.close={on.no()}>
    <h2>"Close {month}?"</h2>
    if is_repeated {
      <p class="alert warning" role="alert">{Refusal.other_figures.describe()}</p>
    }
    if statement.production is some(production) { <Balances production={production}/> }
    <p>
      "No ticket dated in or before {month} can be issued or voided while it's closed. "
      "Its own tickets can't be corrected either."
    </p>
    <footer>
      <button autofocus on.click={on.no()}>"Not yet"</button>
      <button class="primary" on.click={on.yes()}>"Close it"</button>
    </footer>
  </dialog.AlertDialog>
}
