// One ticket: the run that was written on it, and any void or corrections since.
import json { Json }
import ./lease
import ./runs { Run, SoundRun }
import ./seals { Seal }
import ./tanks { Barrels, Tank }
import ./volume { Percent, Sale }
import ./words { Words }

pub const first_number = 1001
pub const practice_mark = "Practice ticket, not a sale"

// A new figure for a load's sediment and water, from the buyer's lab.
pub data Correction { sediment: Percent, reason: Words } where not lease.is_over_limit(sediment)
pub Correction is Json

pub data Ticket {
  key number: Int,
  run: SoundRun,  // This stays as it was first written.
  follows: Int?,  // The number of the tank's previous ticket, when this one was written.
  void_reason: Words? = none,
  corrections: List<Correction> = [],  // The earliest is first.
}
  where (corrections.is_empty() or run.outcome is :accepted(_))
    and every at in 0..corrections.size {
      corrections[at].sediment != if at == 0 { run.sediment } else { corrections[at - 1].sediment }
    }

// A ticket with no corrections is saved just as it was before there were any, so an earlier book
// takes no more of the browser's room.
pub Ticket is Json { omits_defaults = true }

pub fn Ticket.is_corrected(self) -> Bool { not @corrections.is_empty() }

// The figure that counts.
pub fn Ticket.sediment(self) -> Percent {
  claim result
    == if @corrections.size == 0 {
      @run.sediment
    } else {
      @corrections[@corrections.size - 1].sediment
    }

  @corrections.last()?.sediment else @run.sediment
}

// The run as it would have been written with the figure that counts.
pub fn Ticket.corrected_run(self) -> SoundRun {
  claim result.sediment == @sediment() and Run { ..result, sediment: @run.sediment } == @run

  Run { ..@run, sediment: @sediment() }
}

// Returns none for a rejected load.
pub fn Ticket.sale(self) -> Sale? {
  // The totals have the very figures that the ticket's calculation prints.
  claim result == @corrected_run().sale()

  // Whatever the lab finds, the same oil left the tank, and the lease is paid for some of it.
  claim if @run.sale() is some(first) {
    result is some(sold) and sold.gross == first.gross and 0 < sold.net <= sold.gross
  }

  :accepted(closing) = @run.outcome else return none
  volume.sale(@run.tank, @run.opening, closing, @sediment())
}

// The barrels that are printed on a ticket, or those of several added up.
pub data Sold { gross: Barrels = 0, deduction: Barrels = 0, net: Barrels = 0 }

// The net barrels that are printed on a ticket, in hundredths, or nothing if it's void.
pub spec fn owed_for(ticket: Ticket) -> Int {
  if ticket.void_reason is none and ticket.sale() is some(sale) { sale.net.units } else { 0 }
}

// What a ticket counts for, in the book's list and total, and on its month's statement.
pub fn Ticket.sold(self) -> Sold {
  claim if @void_reason is none and @sale() is some(sale) {
    result.gross == sale.gross and result.deduction == sale.deduction and result.net == sale.net
  } else {
    result.gross == 0 and result.deduction == 0 and result.net == 0
  }

  claim result.net.units == owed_for(self)

  // The buyer owes something for each accepted ticket, and nothing for a rejected or a void one.
  claim if @void_reason is none and @run.outcome is :accepted(_) {
    result.net > 0
  } else {
    result.net == 0
  }

  if @is_void() { return Sold {} }
  sale = @sale() else return Sold {}
  Sold { gross: sale.gross, deduction: sale.deduction, net: sale.net }
}

pub fn Ticket.is_void(self) -> Bool { @void_reason is not none }

pub table Status | label: Str {
  accepted       | "Accepted"
  rejected       | "Rejected"
  void           | "Void"
}

pub fn Ticket.status(self) -> Status {
  claim (result == :void) == (@void_reason is not none)
  claim (result == :accepted) == (@void_reason is none and @run.outcome is :accepted(_))

  if @is_void() { :void } else if @run.outcome is :accepted(_) { :accepted } else { :rejected }
}

// Whether this ticket is one of the links in a tank's chain.
pub fn Ticket.stands_for(self, tank: Tank) -> Bool {
  // A rejected load is a link too, since its seal may have been cut.
  claim result == (@run.tank == tank and @void_reason is none)

  @run.tank == tank and not @is_void()
}

// Returns the seal that a tank's valve should have after this ticket, or before it has had any.
pub fn seal_after(ticket: Ticket?, tank: Tank) -> Seal {
  if ticket is some(last) { last.run.seals.left_on() } else { lease.first_seal(tank) }
}
