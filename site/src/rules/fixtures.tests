// Runs for the rules' tests to start from.
import time { Date, YearMonth }
import ./depth { Depth }
import ./runs { Run }
import ./seals { Seals }
import ./tanks { Tank }
import ./volume { Gauge }

pub fn march(day: Int) -> Date { Date.of(2027, 3, day) else panic("March has no day {day}") }

pub const december = YearMonth { year: 2026, month: 12 }
pub const january = YearMonth { year: 2027, month: 1 }
pub const february = YearMonth { year: 2027, month: 2 }

pub fn gauge(feet: Int, inches: Int, temperature: Int) -> Gauge {
  Gauge { depth: Depth(feet, inches), temperature }
}

pub fn accepted(tank: Tank, removed: Str, fitted: Str) -> Run {
  Run {
    tank,
    day: march(1),
    opening: gauge(7, 0, 60),
    sediment: 0.40,
    outcome: :accepted(gauge(1, 0, 60)),
    seals: Seals { found: removed, fitted },
    pumper: "Ada",
    driver: "Bo",
  }
}

pub fn rejected(tank: Tank, found: Str) -> Run {
  Run {
    ..accepted(tank, found, found),
    sediment: 2.50,
    outcome: :rejected("Too wet"),
    seals: Seals { found, fitted: none },
  }
}
