import icons { Icon }
import unicode
import ../form/reader
import ../office
import ../pad
import ../parts/frame { Frame }
import ../parts/paper { Paper }
import ../parts/reason_dialog { ReasonDialog }
import ../rules/answers { ShownTicket }
import ../rules/refusals { Refusal }
import ../rules/tickets { Ticket }
import ../rules/words { Words }

pub view TicketScreen(number: Int) at "/tickets/{number}" in Frame {
  <title>"Run ticket {number}"</title>
  if office.book.ticket(number) is some(ticket) {
    <div class="desk">
      <Toolbar key={ticket.number} ticket={ticket}/>
      <Paper
        ticket={ticket}
        previous={office.book.previous(ticket)}
        is_practice={office.book.is_practice}
      />
    </div>
  } else {
    <h1>"There's no ticket {number} in this book"</h1>
    <p>"Tickets stay in the browser where they were written."</p>
  }
}

view Toolbar(ticket: Ticket) {
  var is_voiding = false
  var is_correcting = false
  live obstacle = office.book.obstacle_to_correcting(ticket)

  <div class="row screen-only">
    <button class="primary" on.click={Window.print()}><Icon name={icons.printer}/>"Print"</button>
    <a
      class="button"
      href="/tables?tank={ticket.run.tank.name}&foot={ticket.run.opening.depth.feet()}"
    >
      "Look up its tables"
    </a>
    if @obstacle is none {
      <button on.click={@is_correcting = true}>"Correct sediment"</button>
    }
    if ticket.is_void() {
      <button class="end" on.click={pad.write_again(ticket)}>"Write it again"</button>
    } else if office.book.can_void(ticket.number) {
      <button class="end" on.click={@is_voiding = true}>"Void this ticket"</button>
    } else if lock_notice(ticket) is none {
      <small class="end muted">"A later ticket follows this one, so it can't be voided."</small>
    }
  </div>
  if lock_notice(ticket) is some(notice) { <p class="alert screen-only">{notice}</p> }
  if @obstacle is some(refusal) and refusal is :month_is_closed(_) {
    <p class="alert screen-only">{refusal.describe()}</p>
  }
  if @is_voiding {
    <VoidDialog ticket={ticket} on.close={@is_voiding = false}/>
  }
  if @is_correcting {
    <CorrectionDialog ticket={ticket} on.close={@is_correcting = false}/>
  }
}

fn lock_notice(ticket: Ticket) -> Text? {
  Refusal.locked(try office.book.months.lock_on(ticket.run.day)).describe()
}

view VoidDialog(ticket: Ticket, on.close) {
  // This stays as it was when the dialog opened, while `ticket` follows the book.
  var shown = ShownTicket { ticket, is_practice: office.book.is_practice }

  <ReasonDialog
    title="Void ticket {ticket.number}"
    detail="It stays in the book, but its barrels and seals no longer count. This can't be undone."
    printed_on="ticket"
    accept="Void it"
    make_change={reason => office.void(@shown, reason)}
    on.close={on.close()}
  />
}

view CorrectionDialog(ticket: Ticket, on.close) {
  var shown = ShownTicket { ticket, is_practice: office.book.is_practice }
  var typed = ""
  live sediment = reader.parse_percent(unicode.trim(@typed))

  fn correct(reason: Words) {
    office.correct_sediment(@shown, @sediment else fail Refusal.not_a_percentage, reason)
  }

  <ReasonDialog
    title="Correct the sediment on ticket {ticket.number}"
    detail="It now has {ticket.sediment()}%. Its net barrels are worked again, and it prints every correction."
    printed_on="ticket"
    accept="Correct it"
    their_problem={if @sediment is none { Refusal.not_a_percentage } else { none }}
    make_change={reason => correct(reason)}
    on.close={on.close()}
  >
    <label>
      "Sediment and water, %"
      <input autocomplete="off" inputmode="decimal" value={edit @typed}/>
    </label>
  </ReasonDialog>
}
