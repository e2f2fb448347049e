// The arithmetic of a sale. Every step is kept, and is rounded as it's printed, so that anyone with
// a calculator can follow a ticket from one line to the next.
import json { Json }
import ./depth { Depth }
import ./tanks { Barrels, Tank }
import ./temperatures { Degrees, Factor }

pub type Hundredths = Decimal(2)

// The share of a sample that's sediment and water.
pub type Percent = Hundredths where 0 <= it <= 100

// What the pumper reads at the tank's hatch.
pub data Gauge { depth: Depth, temperature: Degrees }
pub Gauge is Json

pub Gauge is Shown {
  fn text(self) -> Text { "{@depth} at {@temperature} °F" }
}

// The oil in a tank: `observed` comes from the tank's table, and `standard` is that at 60 °F.
pub data Stock { gauge: Gauge, observed: Barrels, factor: Factor, standard: Barrels }

pub data Sale {
  opening: Stock,
  closing: Stock,
  gross: Barrels,
  sediment: Percent,
  deduction: Barrels,
  net: Barrels,
}

// Whether `rounded` is the nearest hundredth to so many millionths of a barrel, with halves going
// up.
spec fn is_nearest(rounded: Barrels, millionths: Int) -> Bool {
  -5000 < rounded.units * 10_000 - millionths <= 5000
}

fn from_millionths(millionths: Int) -> Barrels {
  Barrels.units((millionths + 5000).floor_div(10_000))
}

pub fn stock(tank: Tank, gauge: Gauge) -> Stock {
  require tank.has_entry_for(gauge.depth)
  claim result.gauge == gauge
  claim result.observed == tank.barrels_at(gauge.depth)
  claim result.factor == temperatures.factor_at(gauge.temperature)
  claim is_nearest(result.standard, result.observed.units * result.factor.units)

  observed = tank.barrels_at(gauge.depth)
  factor = temperatures.factor_at(gauge.temperature)
  Stock { gauge, observed, factor, standard: from_millionths(observed.units * factor.units) }
}

pub fn sale(tank: Tank, opening: Gauge, closing: Gauge, sediment: Percent) -> Sale {
  require tank.has_entry_for(opening.depth) and tank.has_entry_for(closing.depth)

  // Each depth goes through this tank's table, and only then is one taken from the other.
  claim result.opening == stock(tank, opening) and result.closing == stock(tank, closing)
  claim result.gross == result.opening.standard - result.closing.standard
  claim result.sediment == sediment
  claim is_nearest(result.deduction, result.gross.units * sediment.units)
  claim result.net + result.deduction == result.gross

  (before, after) = (stock(tank, opening), stock(tank, closing))
  gross = before.standard - after.standard
  deduction = from_millionths(gross.units * sediment.units)
  Sale { opening: before, closing: after, gross, sediment, deduction, net: gross - deduction }
}

pub type GaugeFault = above_the_table | level_did_not_fall | no_oil_at_standard

// Says why two gauges can't be the start and the end of a sale.
pub fn gauge_fault(tank: Tank, opening: Gauge, closing: Gauge) -> GaugeFault? {
  if not tank.has_entry_for(opening.depth) { return :above_the_table }
  if closing.depth.quarters >= opening.depth.quarters { return :level_did_not_fall }

  // A full tank that cools falls by an inch or two, though no oil has left it.
  if stock(tank, closing).standard >= stock(tank, opening).standard { return :no_oil_at_standard }
  none
}
