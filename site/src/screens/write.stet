import ../office
import ../parts/frame { Frame }
import ../parts/tank_picker { TankPicker }
import ../parts/ticket_form { TicketForm }

pub view WriteScreen() at "/" in Frame {
  <title>"Oil Tank Run Ticket"</title>
  <header>
    <hgroup>
      <h1>"Write run ticket {office.book.next_number()}"</h1>
      <p>"The truck is here. Choose the tank, and enter what you read."</p>
    </hgroup>
  </header>
  <div class="stack"><TankPicker/><TicketForm/></div>
}
