// The proofs of what an auditor would find in any book. None of this is built.
import ./books { Book }
import ./tanks { Tank }
import ./tickets { Ticket }

// The buyer never takes a load that's more than 1.00% sediment and water.
pub proof fn no_wet_load_is_accepted(ticket: Ticket) {
  claim if ticket.run.outcome is :accepted(_) {
    ticket.run.sediment.units <= 100 and ticket.sediment().units <= 100
  }
}

// A valve that oil was sold through is never left open, or with the seal that was cut.
pub proof fn every_sale_is_resealed(ticket: Ticket) {
  claim if ticket.run.outcome is :accepted(_) { ticket.run.seals.fitted is not none }
  claim ticket.run.seals.fitted != ticket.run.seals.found
}

// Wherever a seal changed between one of a tank's tickets and its next, the later one says why.
pub proof fn no_seal_changes_unexplained(book: Book, tank: Tank, earlier: Int, later: Int) {
  require 0 <= earlier < later < book.tickets.size
  require book.tickets[earlier].stands_for(tank) and book.tickets[later].stands_for(tank)
  require every between in earlier + 1..later { not book.tickets[between].stands_for(tank) }

  spec before = book.tickets[earlier].run.seals
  spec after = book.tickets[later].run.seals
  claim after.found == (before.fitted else before.found) or after.explanation is not none
}
