import icons { Icon }
import widgets/menus
import ../form/examples { Example }
import ../office
import ../pad
import ../parts/frame { Frame }
import ../parts/running_total { RunningTotal }
import ../parts/tank_picker { TankPicker }
import ../parts/ticket_form { TicketForm }

pub view WriteScreen() at "/" in Frame {
  <title>"Oil Tank Run Ticket"</title>
  <header>
    <hgroup>
      <h1>"Write run ticket {office.book.next_number()}"</h1>
      <p>"The truck is here. Choose the tank, and enter what you read."</p>
    </hgroup>
    <div class="row">
      <button
        class="ghost"
        disabled={pad.draft.is_blank()}
        on.click={pad.replace_with(pad.draft.next())}
      >
        "Clear the form"
      </button>
      if office.book.is_practice { <ExampleMenu/> }
    </div>
  </header>
  <div class="workspace">
    <div class="stack"><TankPicker/><TicketForm/></div>
    <aside aria-label="The ticket so far"><RunningTotal/></aside>
    <footer>
      <span role="status">
        if pad.problems_left > 0 {
          "Not issued: {pad.problems_left.with_noun("entry needs", "entries need")} attention."
        }
      </span>
      <button class="primary" form="ticket-form"><Icon name={icons.stamp}/>"Issue ticket"</button>
    </footer>
  </div>
}

view ExampleMenu() {
  <menus.Menu>
    view label() { "Try an example" <Icon name={icons.chevron_down}/> }
    for example in Example.all {
      <menus.MenuItem on.click={pad.replace_with(example.draft(office.book, pad.draft.tank))}>
        {example.label}
      </menus.MenuItem>
    }
  </menus.Menu>
}
