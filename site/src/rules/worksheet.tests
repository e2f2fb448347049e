import ./depth { Depth }
import ./fixtures { accepted }
import ./runs { Run }
import ./temperatures { Degrees }
import ./volume { Gauge }

// Any two of these make a good load in any tank.
type High = Int where 288 <= it <= 384
type Low = Int where 0 <= it <= 96
type Share = Int where 0 <= it <= 100

// Reads "12.34" as 1234, and both "0.0040" and "0.40%" as 40.
fn digits_of(figure: Str) -> Int {
  figure.replace(".", "").replace("%", "").to_int() else panic("{figure} isn't a figure")
}

// Works a line out from its text alone, as a driver with a calculator would.
fn by_calculator(working: Str) -> Int? {
  match working.split(' ').list() {
    [barrels, "-", less] => digits_of(barrels) - digits_of(less)
    [barrels, "×", factor] => (digits_of(barrels) * digits_of(factor) + 5000) / 10_000
    [feet, "×", "48", "+", inches, "×", "4", "+", quarters] =>
      digits_of(feet) * 48 + digits_of(inches) * 4 + digits_of(quarters)
    else => none
  }
}

test "each line's working comes to its figure" (
  tank: Tank,
  high: High,
  low: Low,
  before: Degrees,
  after: Degrees,
  share: Share,
) {
  sheet = lines(Run {
    ..accepted(tank, "A", "B"),
    opening: Gauge { depth: Depth { quarters: high }, temperature: before },
    outcome: :accepted(Gauge { depth: Depth { quarters: low }, temperature: after }),
    sediment: volume.Hundredths.units(share),
  })

  for at in [2, 5, 6, 7, 8] {
    expect by_calculator(sheet[at].working) == digits_of(sheet[at].figure)
  }

  for (at, quarters, degrees) in [(0, Int(high), before), (3, Int(low), after)] {
    (sum, lookup) = sheet[at].working.cut_text(" = ")
    expect by_calculator(sum) == quarters
    expect lookup == "{quarters} quarter inches, in table {101 + Int(tank)}"
    expect sheet[at + 1].working == "{degrees} °F, in the correction table"
  }
}
