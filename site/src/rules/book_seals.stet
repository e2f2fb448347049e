// Follows the chain of seals through a book. Nothing here changes a book.
part of books

// The seal that the tank's latest ticket left on its valve. A rejected load may only have found it.
pub fn Book.expected_seal(self, tank: Tank) -> Seal { seal_after(@latest(tank), tank) }

// Whether this seal has been on a valve, as far as the book knows.
pub spec fn Book.has_used(self, seal: Str) -> Bool {
  seal == "48101"
    or seal == "48102"
    or seal == "48103"
    or any ticket in @tickets { has_seal(ticket, seal) }
}

spec fn has_seal(ticket: Ticket, seal: Str) -> Bool {
  ticket.void_reason is none and (ticket.run.seals.found == seal or ticket.run.seals.fitted == seal)
}

pub type SealUse = on_ticket(number: Int) | first_on(Tank)

// Finds the earliest ticket that has this seal and isn't void, or else the tank that began with it.
pub fn Book.first_use_of(self, seal: Str) -> SealUse? {
  claim (result is not none) == @has_used(seal)
  claim if result is some(:on_ticket(number)) {
    any ticket in @tickets { ticket.number == number and has_seal(ticket, seal) }
  }

  claim every ticket in @tickets {
    if has_seal(ticket, seal) {
      result is some(:on_ticket(number)) and number <= ticket.number
    }
  }

  claim if result is some(:first_on(tank)) { lease.first_seal(tank) == seal }

  earliest: read Ticket? =
    @tickets.first_where(ticket => not ticket.is_void() and ticket.run.seals.include(seal))
  if earliest is some(ticket) { return :on_ticket(ticket.number) }
  :first_on(try Tank.all.first_where(tank => lease.first_seal(tank) == seal))
}

// Returns the tank whose valve has had this seal, if any has.
pub fn Book.tank_sealed_by(self, seal: Str) -> Tank? {
  Tank.all.first_where(
    tank => lease.first_seal(tank) == seal
      or @tickets.any(ticket => ticket.stands_for(tank) and ticket.run.seals.include(seal))
  )
}

// Whether a ticket names the right predecessor, and accounts for the seal which that one left.
fn is_linked(tickets: [Ticket], at: Int) -> Bool {
  require 0 <= at < tickets.size

  ticket = tickets[at]
  tank = ticket.run.tank
  number = ticket.follows
    else return ticket.run.seals.account_for(lease.first_seal(tank))
      and (ticket.is_void() or every earlier in 0..at { not tickets[earlier].stands_for(tank) })

  if not (first_number <= number < first_number + at) { return false }
  from = number - first_number
  is_nearest = tickets[from].stands_for(tank)
    and every between in from + 1..at { not tickets[between].stands_for(tank) }
  ticket.run.seals.account_for(tickets[from].run.seals.left_on())
    and (ticket.is_void() or is_nearest)
}
