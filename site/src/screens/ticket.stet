import icons { Icon }
import ../office
import ../pad
import ../parts/frame { Frame }
import ../parts/paper { Paper }
import ../parts/reason_dialog { ReasonDialog }
import ../rules/months
import ../rules/seals { Words }
import ../rules/tickets { Ticket }

pub view TicketScreen(number: Int) at "/tickets/{number}" in Frame {
  <title>"Run ticket {number}"</title>
  if office.book.ticket(number) is some(ticket) {
    <div class="desk">
      <Toolbar ticket={ticket}/>
      <Paper
        ticket={ticket}
        previous={office.book.previous(ticket)}
        is_practice={office.book.is_practice}
      />
    </div>
  } else {
    <h1>"There's no ticket {number} in this book"</h1>
    <p>"Tickets stay in the browser where they were written."</p>
  }
}

view Toolbar(ticket: Ticket) {
  var is_voiding = false

  <div class="row screen-only">
    <button class="primary" on.click={Window.print()}><Icon name={icons.printer}/>"Print"</button>
    <a
      class="button"
      href="/tables?tank={ticket.run.tank.name}&foot={ticket.run.opening.depth.feet()}"
    >
      "Look up its tables"
    </a>
    if ticket.is_void() {
      <button class="end" on.click={pad.write_again(ticket)}>"Write it again"</button>
    } else if office.book.can_void(ticket.number) {
      <button class="end" on.click={@is_voiding = true}>"Void this ticket"</button>
    } else if lock_notice(ticket) is none {
      <small class="end muted">"A later ticket follows this one, so it can't be voided."</small>
    }
  </div>
  if lock_notice(ticket) is some(notice) { <p class="alert screen-only">{notice}</p> }
  if @is_voiding {
    <VoidDialog ticket={ticket} on.close={@is_voiding = false}/>
  }
}

fn lock_notice(ticket: Ticket) -> Text? {
  months.describe_lock(try office.book.months.lock_on(ticket.run.day))
}

view VoidDialog(ticket: Ticket, on.close) {
  var problem = ""

  fn void(reason: Words) {
    is_voided = office.void(ticket.number, reason) catch _ {
      @problem = "No ticket can be voided while the saved book is damaged."
      return
    }

    if is_voided { return on.close() }
    @problem = lock_notice(ticket) else "This is no longer its tank's latest ticket."
  }

  <ReasonDialog
    title="Void ticket {ticket.number}"
    detail="It stays in the book, but its barrels and seals no longer count. This can't be undone."
    printed_on="ticket"
    accept="Void it"
    problem={edit @problem}
    on.reason={void(value)}
    on.close={on.close()}
  />
}
