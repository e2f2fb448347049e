// The gauges that are being entered to close a month, kept just as they were typed. A tank's two
// are held and read as a ticket's opening and closing gauges are, so they have the same limits.
import json { Json }
import time { YearMonth }
import ../rules/months { Close, Gauges, Months }
import ../rules/tanks { Tank }
import ../rules/volume { Gauge }
import ./drafts { Draft, Field, GaugeFields }
import ./meaning
import ./reader { Reader }

pub const month_start = drafts.opening
pub const month_end = drafts.closing

pub data Gaugings { typed: Map<(YearMonth, Tank), Map<Field, Text>> = Map() }
pub Gaugings is Json

pub fn Gaugings.enter(edit self, month: YearMonth, tank: Tank, field: Field, text: Str) {
  @typed.get_or_insert((month, tank), Map())[field] = text
}

pub fn Gaugings.forget(edit self, month: YearMonth) {
  @typed.retain((place, _) => place.0 != month)
}

// A month that was reopened has the gauges that it was last closed with, until they're typed over.
pub fn Gaugings.draft(self, month: YearMonth, tank: Tank, book_months: Months) -> Draft {
  claim result.tank == tank

  var entries = Draft { tank }
  if book_months.reopenings_of(month).last() is some(reopening) {
    entries.fill_gauge(month_start, reopening.close.opening.at(tank))
    entries.fill_gauge(month_end, reopening.close.closing.at(tank))
  }

  if @typed.get((month, tank)) is some(changes) {
    for field, text in changes { entries.typed[field] = text }
  }

  entries
}

// Returns none while any gauge that the month needs has a problem.
pub fn Gaugings.close(self, month: YearMonth, book_months: Months) -> Close? {
  // Each tank has the gauges from its own fields, unless it opens as the month before closed.
  claim if result is some(close) {
    close.month == month and every tank: Tank {
      entries = @draft(month, tank, book_months)
      spells(entries, month_end, close.closing.at(tank))
        and if book_months.latest() is some(before) {
          close.opening == before.closing
        } else {
          spells(entries, month_start, close.opening.at(tank))
        }
    }
  }

  tanks = (
    @draft(month, :north, book_months),
    @draft(month, :middle, book_months),
    @draft(month, :south, book_months),
  )
  opening = book_months.latest()?.closing else try read_gauges(tanks, month_start)
  Close { month, opening, closing: try read_gauges(tanks, month_end) }
}

fn read_gauges(tanks: (Draft, Draft, Draft), fields: GaugeFields) -> Gauges? {
  Gauges {
    north: try read_gauge(tanks.0, fields).gauge,
    middle: try read_gauge(tanks.1, fields).gauge,
    south: try read_gauge(tanks.2, fields).gauge,
  }
}

pub fn moment_of(fields: GaugeFields) -> Text {
  if fields == month_start { "start" } else { "end" }
}

// Whether this gauge is what was entered, and is one that the tank could have.
spec fn spells(draft: Draft, fields: GaugeFields, gauge: Gauge) -> Bool {
  meaning.quarters(draft, fields.feet, fields.inches, fields.fraction) == gauge.depth.quarters
    and gauge.depth.quarters <= draft.tank.height_feet * 48
    and meaning.degrees(draft, fields.temperature) == gauge.temperature
}

pub data Reading { gauge: Gauge?, problems: Map<Field, Text> }

pub fn read_gauge(draft: Draft, fields: GaugeFields) -> Reading {
  claim every gauge: Gauge { (result.gauge == gauge) == spells(draft, fields, gauge) }
  claim (result.gauge is none) == not result.problems.is_empty()

  var entries = Reader { draft }
  gauge = reader.gauge_of(entries.depth(fields), entries.temperature(fields.temperature))
  Reading { gauge, problems: entries.problems }
}
