// The lease's tanks, and the table that turns a depth in each of them into barrels.
// All of the figures are made up.
import json { Json }
import ./depth { Depth, Feet, quarters_per_foot }

pub type Barrels = Decimal(2)

pub table Tank | number: Int | height_feet: Feet | width_feet: Feet | build: Str       | quirk: Str {
  north        | 101         | 15                | 10               | "210 bbl welded" | "A heating coil takes up room in the bottom 2 ft."
  middle       | 102         | 15                | 12               | "300 bbl welded" | "A dent narrows it between 6 ft and 8 ft."
  south        | 103         | 8                 | 15               | "250 bbl bolted" | "Its floor bulges upward into the bottom foot."
}

pub Tank is Json

pub fn Tank.title(self) -> Text { "Tank {@number}" }
pub fn Tank.top(self) -> Depth { Depth(@height_feet, 0) }
pub fn Tank.has_entry_for(self, depth: Depth) -> Bool { depth.quarters <= @top().quarters }

// Returns the entry in this tank's table. No tank is the same width all the way up, so the table
// only works on a depth from the bottom, and never on the distance between two depths.
pub fn Tank.barrels_at(self, depth: Depth) -> Barrels {
  require @has_entry_for(depth)
  claim 0 <= result <= 310

  ten_thousandths = match self {
    :north => 2710 * wet(depth, 0, 2) + 2935 * wet(depth, 2, 10) + 2908 * wet(depth, 10, 15)
    :middle => 4212 * wet(depth, 0, 6) + 3960 * wet(depth, 6, 8) + 4189 * wet(depth, 8, 15)
    :south => 5980 * wet(depth, 0, 1) + 6583 * wet(depth, 1, 4) + 6547 * wet(depth, 4, 8)
  }

  Barrels.units((ten_thousandths + 50) / 100)
}

// Counts the quarter inches that are under oil in one band of a tank's wall. Each band holds its
// own share of a barrel for every quarter inch.
fn wet(depth: Depth, from_feet: Feet, to_feet: Feet) -> Int {
  max(0, min(depth.quarters, to_feet * quarters_per_foot) - from_feet * quarters_per_foot)
}

// A deeper reading always means more oil, so no table has a dip or a repeated entry.
pub proof fn deeper_holds_more(tank: Tank, low: Depth, high: Depth) {
  require low.quarters < high.quarters and tank.has_entry_for(high)
  claim tank.barrels_at(low) < tank.barrels_at(high)
}
