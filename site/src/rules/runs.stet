// A run is one visit by a truck, as the pumper records it.
import json { Json }
import time { Date }
import ./lease
import ./seals { Seals }
import ./tanks { Tank }
import ./volume { Gauge, GaugeFault, Percent, Sale }
import ./words { Words }

// The sample is tested before loading, so a rejected load stays in the tank, with no closing gauge.
pub type Outcome = accepted(closing: Gauge) | rejected(reason: Words)

pub data Run {
  tank: Tank,
  day: Date,
  opening: Gauge,
  sediment: Percent,
  outcome: Outcome,
  seals: Seals,
  pumper: Words,
  driver: Words,
  remarks: Text = "",
}

pub Run is Json

pub type Fault = gauges(GaugeFault) | over_sediment_limit | valve_left_unsealed | cut_seal_refitted

// Says why this run can't go on a ticket, whatever came before it.
pub fn Run.fault(self) -> Fault? {
  // A run is refused for these reasons and no others, however small the load.
  claim (result is none)
    == (@opening.depth.quarters <= @tank.height_feet * 48
      and @seals.fitted != @seals.found
      and if @outcome is :accepted(last) {
        @sediment.units <= 100
          and @seals.fitted is not none
          and last.depth.quarters < @opening.depth.quarters
          and volume.stock(@tank, last).standard < volume.stock(@tank, @opening).standard
      })

  if not @tank.has_entry_for(@opening.depth) { return :gauges(:above_the_table) }
  if @seals.fitted == @seals.found { return :cut_seal_refitted }

  :accepted(closing) = @outcome else return none
  if lease.is_over_limit(@sediment) { return :over_sediment_limit }
  if @seals.fitted is none { return :valve_left_unsealed }
  :gauges(try volume.gauge_fault(@tank, @opening, closing))
}

pub type SoundRun = Run where it.fault() is none

// Returns none for a rejected load.
pub fn Run.sale(self) -> Sale? {
  require @fault() is none
  claim match @outcome {
    :accepted(closing) => result == volume.sale(@tank, @opening, closing, @sediment)
    :rejected(_) => result is none
  }

  // The lease is never paid nothing, or less, for a load, and sediment never adds to a sale.
  claim if result is some(sold) { 0 < sold.net <= sold.gross <= sold.opening.standard }

  :accepted(closing) = @outcome else return none
  volume.sale(@tank, @opening, closing, @sediment)
}

// How the tank stood when the truck drove off.
pub fn Run.last_gauge(self) -> Gauge {
  match @outcome {
    :accepted(closing) => closing
    :rejected(_) => @opening
  }
}

// The rules don't turn away a good load. A third of a tank is more than any change of temperature
// could account for.
pub proof fn good_load_has_no_fault(run: Run, closing: Gauge) {
  require run.outcome == :accepted(closing) and run.sediment.units <= 100
  require run.opening.depth.quarters <= run.tank.height_feet * 48
  require closing.depth.quarters + run.tank.height_feet * 16 <= run.opening.depth.quarters
  require run.seals.fitted is some(fitted) and fitted != run.seals.found
  claim run.fault() is none
}
