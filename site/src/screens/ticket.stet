import icons { Icon }
import ../office
import ../parts/frame { Frame }
import ../parts/paper { Paper }

pub view TicketScreen(number: Int) at "/tickets/{number}" in Frame {
  <title>"Run ticket {number}"</title>
  if office.book.ticket(number) is some(ticket) {
    <div class="desk">
      <div class="row screen-only">
        <button class="primary" on.click={Window.print()}>
          <Icon name={icons.printer}/>"Print"
        </button>
      </div>
      <Paper ticket={ticket} previous={office.book.previous(ticket)}/>
    </div>
  } else {
    <h1>"There's no ticket {number} in this book"</h1>
    <p>"Tickets stay in the browser where they were written."</p>
  }
}
