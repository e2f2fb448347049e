// Sets a visit's readings beside those on the tank's previous ticket, and its two temperatures
// beside each other. An odd reading may still be the truth, so it gets a warning and isn't refused.
import time { Date }
import ./depth { Depth }
import ./runs { SoundRun }
import ./seals { Seal }
import ./tanks { Tank }
import ./temperatures { Degrees }
import ./volume { Gauge, Hundredths, Percent }

const usual_swing_in_degrees = 25
const usual_change_while_loading = 10
const usual_rise_in_sediment: Hundredths = 0.50

const swing_warning: Text =
  "That's a swing of more than {usual_swing_in_degrees} °F. Check the thermometer."

const sediment_warning: Text =
  "Sediment is up by more than {usual_rise_in_sediment} points. Check the separator."

// What the pumper finds on arriving. A half-filled form has only some of it.
pub data Arrival {
  day: Date? = none,
  depth: Depth? = none,
  temperature: Degrees? = none,
  sediment: Percent? = none,
  seal: Seal? = none,
}

pub fn arrival_of(run: SoundRun) -> Arrival {
  Arrival {
    day: run.day,
    depth: run.opening.depth,
    temperature: run.opening.temperature,
    sediment: run.sediment,
    seal: run.seals.found,
  }
}

pub data Change { now: Text, difference: Text, warning: Text? = none }
pub data Comparison { key label: Text, before: Text, change: Change? }

// Whether a row has this warning if its reading is odd, and no warning if it isn't.
pub spec fn Comparison.warns(self, is_odd: Bool, words: Str) -> Bool {
  if is_odd { @change?.warning == words } else { @change?.warning is none }
}

pub fn compare(previous: SoundRun, now: Arrival) -> List<Comparison> {
  spec last = if previous.outcome is :accepted(closing) { closing } else { previous.opening }
  claim result.map(it => it.label) == ["Date", "Depth", "Temperature", "Sediment", "Seal"]
  claim result[0].warns(
    now.day is some(day) and day < previous.day,
    "This is dated before the previous ticket.",
  )
  claim result[1].warns(
    now.depth is some(level) and level.quarters < last.depth.quarters,
    "The tank is lower than it was left. Did it cool, was water drained, or is oil missing?",
  )
  claim result[2].warns(
    now.temperature is some(degrees) and not (-25 <= degrees - last.temperature <= 25),
    "That's a swing of more than 25 °F. Check the thermometer.",
  )
  claim result[3].warns(
    now.sediment is some(sediment) and sediment.units > previous.sediment.units + 50,
    "Sediment is up by more than 0.50 points. Check the separator.",
  )
  claim result[4].warns(
    now.seal is some(found) and found != (previous.seals.fitted else previous.seals.found),
    "This isn't the seal that was left on the valve.",
  )

  left = previous.last_gauge()
  seal = previous.seals.left_on()
  [
    row("Date", "{previous.day}", now.day.map(day => day_change(previous.day, day))),
    row("Depth", "{left.depth}", depth_change(previous, now.depth)),
    row(
      "Temperature",
      "{left.temperature} °F",
      now.temperature.map(it => swing(left.temperature, it)),
    ),
    row(
      "Sediment",
      "{previous.sediment}%",
      now.sediment.map(it => sediment_change(previous.sediment, it)),
    ),
    row("Seal", seal, now.seal.map(found => seal_change(seal, found))),
  ]
}

fn row(label: Str, before: Str, change: Change?) -> Comparison {
  Comparison { label, before, change }
}

fn day_change(before: Date, now: Date) -> Change {
  days = time.days_between(before, now)
  span = days.abs().with_noun("day", "days")
  Change {
    now: "{now}",
    difference: if days == 0 {
      "same day"
    } else if days > 0 {
      "{span} later"
    } else {
      "{span} earlier"
    },
    warning: if days < 0 { "This is dated before the previous ticket." } else { none },
  }
}

fn depth_change(previous: SoundRun, depth: Depth?) -> Change? {
  (tank, now) = (previous.tank, try depth)
  if not tank.has_entry_for(now) { return none }

  gain = tank.barrels_at(now) - tank.barrels_at(previous.last_gauge().depth)
  warning = "The tank is lower than it was left. Did it cool, was water drained, or is oil missing?"
  Change {
    now: "{now}",
    difference: "{plus_if(gain > 0)}{gain} bbl",
    warning: if gain < 0 { warning } else { none },
  }
}

fn swing(before: Degrees, now: Degrees) -> Change {
  rise = now - before
  Change {
    now: "{now} °F",
    difference: "{plus_if(rise > 0)}{rise} °F",
    warning: if rise.abs() > usual_swing_in_degrees { swing_warning } else { none },
  }
}

fn sediment_change(before: Hundredths, now: Hundredths) -> Change {
  rise = now - before
  Change {
    now: "{now}%",
    difference: "{plus_if(rise > 0)}{rise} points",
    warning: if rise > usual_rise_in_sediment { sediment_warning } else { none },
  }
}

fn seal_change(before: Str, now: Str) -> Change {
  if now == before { return Change { now, difference: "matches" } }
  Change { now, difference: "differs", warning: "This isn't the seal that was left on the valve." }
}

fn plus_if(is_positive: Bool) -> Str {
  if is_positive { "+" } else { "" }
}

pub fn loading_warning(opening: Degrees, closing: Degrees) -> Text? {
  claim if opening - 10 <= closing <= opening + 10 {
    result is none
  } else {
    result == "The temperature changed by more than 10 °F during loading. Check both readings."
  }

  if (closing - opening).abs() <= usual_change_while_loading { return none }
  "The temperature changed by more than {usual_change_while_loading} °F during loading."
    + " Check both readings."
}

pub fn loading_warning_of(run: SoundRun) -> Text? {
  claim match run.outcome {
    :accepted(closing) => result == loading_warning(run.opening.temperature, closing.temperature)
    :rejected(_) => result is none
  }

  :accepted(closing) = run.outcome else return none
  loading_warning(run.opening.temperature, closing.temperature)
}

// With no warning, a change of temperature never passes for as much as 2 barrels of oil, bought or
// given away.
pub proof fn unnoticed_change_is_small(tank: Tank, opening: Gauge, closing: Gauge) {
  require tank.has_entry_for(closing.depth)
  require loading_warning(opening.temperature, closing.temperature) is none

  spec unchanged = Gauge { depth: closing.depth, temperature: opening.temperature }
  claim -2 < volume.stock(tank, unchanged).standard - volume.stock(tank, closing).standard < 2
}
