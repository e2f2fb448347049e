// Five weeks of made-up tickets, so that a first visit has something to compare with.
import time { Date }
import ./rules/books { Book }
import ./rules/dates { first_day }
import ./rules/depth { Depth, Fraction }
import ./rules/runs { Run }
import ./rules/seals { Seals }
import ./rules/tanks { Tank }
import ./rules/volume { Gauge, Percent }

table Visit | days_ago: Int | tank: Tank | opening: Gauge | closing: Gauge | sediment: Percent
    | fitted: Str {
  first_north  | 35 | :north  | gauge(13, 8, 1, 62)  | gauge(1, 4, 0, 58)  | 0.30 | "48104"
  first_middle | 32 | :middle | gauge(10, 2, 2, 66)  | gauge(1, 3, 1, 63)  | 0.45 | "48105"
  first_south  | 28 | :south  | gauge(6, 10, 3, 57)  | gauge(1, 1, 2, 55)  | 0.20 | "48106"
  second_north | 23 | :north  | gauge(13, 11, 2, 64) | gauge(1, 3, 3, 61)  | 0.35 | "48107"
  too_wet      | 17 | :middle | gauge(10, 5, 0, 59)  | gauge(10, 5, 0, 59) | 1.80 | ""
  treated      | 15 | :middle | gauge(10, 3, 3, 88)  | gauge(1, 2, 2, 81)  | 0.40 | "48108"
  misread      | 13 | :south  | gauge(7, 9, 1, 54)   | gauge(1, 2, 0, 53)  | 0.25 | "48109"
  rewritten    | 13 | :south  | gauge(6, 9, 1, 54)   | gauge(1, 2, 0, 53)  | 0.25 | "48109"
  third_north  | 11 | :north  | gauge(14, 1, 0, 67)  | gauge(1, 4, 2, 63)  | 0.30 | "48110"
}

// The tests build their gauges with this too. `quarters` is the fraction of an inch, from 0 to 3.
pub fn gauge(feet: Int, inches: Int, quarters: Int, temperature: Int) -> Gauge {
  Gauge { depth: Depth(feet, inches, fraction: Fraction.all[quarters]), temperature }
}

pub fn book(today: Date) -> Book {
  claim result.is_practice and result.months.closed.is_empty()

  var filled = Book(is_practice: true)
  for visit in Visit.all {
    record(edit filled, visit, today) catch _ { panic("a sample ticket breaks a rule") }
  }

  filled
}

fn record(edit filled: Book, visit: Visit, today: Date) {
  number = filled.issue(run_for(visit, filled.expected_seal(visit.tank), today))
  if visit == :misread {
    filled.void(number, "The opening depth was written a foot too high.")
  }
}

fn run_for(visit: Visit, expected_seal: Str, today: Date) -> Run {
  var run = Run {
    tank: visit.tank,
    // A device whose clock has been reset to 1970 still has to open the page.
    day: max(today.plus_days(-visit.days_ago) else today, first_day),
    opening: visit.opening,
    sediment: visit.sediment,
    outcome: :accepted(visit.closing),
    seals: Seals { found: expected_seal, fitted: seals.read_seal(visit.fitted) },
    pumper: "Wade Tolliver",
    driver: if visit.tank == :middle { "Curtis Boyd" } else { "Luz Herrera" },
  }

  if visit == :too_wet { run.outcome = :rejected("Too wet. The tank needs treating.") }
  if visit == :treated {
    run.seals.found = "77310"
    run.seals.explanation = "The hot oiler cut 48105 to treat the tank, and fitted one of his own."
    run.remarks = "Heated, and water drained off the bottom."
  }

  run
}
