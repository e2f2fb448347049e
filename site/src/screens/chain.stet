import icons { Icon }
import locale
import ../office
import ../parts/frame { Frame }
import ../rules/lease
import ../rules/tanks { Tank }
import ../rules/tickets { Ticket }

pub view ChainScreen() at "/seals" in Frame {
  <title>"Seal chain"</title>
  <header>
    <hgroup>
      <h1>"Seal chain"</h1>
      <p>
        "No oil leaves by a valve without its seal being cut. So each ticket should find the seal that the one before it left."
      </p>
    </hgroup>
  </header>
  <div class="chains">
    for tank in Tank.all { <Chain tank={tank}/> }
  </div>
}

view Chain(tank: Tank) {
  <div class="card" id="chain-{tank.number}">
    <header>
      <h2>{tank.title()}</h2>
      <p class="on-valve">
        "Sealed with "
        <span class="tag"><Icon name={icons.lock}/>{office.book.expected_seal(tank)}</span>
      </p>
    </header>
    <ol>
      for ticket in office.book.tickets.reversed() if ticket.stands_for(tank) {
        <Link ticket={ticket}/>
      }
      <li>
        <span class="knot start"><Icon name={icons.book_open}/></span>
        <p>"The book opened with seal " <b>{lease.first_seal(tank)}</b> "."</p>
      </li>
    </ol>
  </div>
}

view Link(ticket: Ticket) {
  valve = ticket.run.seals
  expected = tickets.seal_after(office.book.previous(ticket), ticket.run.tank)
  is_broken = valve.found != expected

  <li class.broken={is_broken}>
    <span class="knot">
      <Icon name={if is_broken { icons.unlink } else { icons.link }}/>
    </span>
    <div>
      <p>
        <a href="/tickets/{ticket.number}">"Ticket {ticket.number}"</a>
        <span class="muted">", {ticket.status().name} {locale.date(ticket.run.day)}"</span>
      </p>
      if valve.fitted is some(fitted) {
        <p>"Removed " <b>{valve.found}</b> " and fitted " <b>{fitted}</b> "."</p>
      } else {
        <p>"Found " <b>{valve.found}</b> " and left it on."</p>
      }
      if is_broken {
        <p class="why">"Expected " <b>{expected}</b> ". {valve.explanation else ""}"</p>
      }
    </div>
  </li>
}
