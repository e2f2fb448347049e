// Who sells the oil, who buys it, and on what terms. They're all made up.
import ./seals { Seal }
import ./tanks { Tank }
import ./volume { Percent }

pub const name = "Dry Fork Lease"
pub const operator = "Tolliver & Daughters Oil"
pub const buyer = "Meadowlark Crude Co."

pub const sediment_limit: Percent = 1.00

pub fn is_over_limit(sediment: Percent) -> Bool { sediment > sediment_limit }

// The seal that's on each valve before the book's first ticket.
pub table first_seal(tank: Tank) -> Seal {
  :north  => "48101"
  :middle => "48102"
  :south  => "48103"
}
