// How deep the oil stands in a tank, as it's read from a gauge tape.
import json { Json }

pub const quarters_per_inch = 4
pub const quarters_per_foot = 48

// The gauge tape is 50 feet long.
pub type Feet = Int where 0 <= it < 50
pub type Inches = Int where 0 <= it < 12
pub type Quarters = Int where 0 <= it < 50 * quarters_per_foot

pub table Fraction | quarters: Int | mark: Str {
  zero             | 0             | ""
  quarter          | 1             | "¼"
  half             | 2             | "½"
  three_quarters   | 3             | "¾"
}

// A depth is a whole number of quarter inches, so nothing between two marks can be written down.
pub data Depth { quarters: Quarters }
pub Depth is Json, Ordered

pub fn Depth.new(feet: Feet, inches: Inches, fraction: Fraction = :zero) -> Depth {
  // A depth reads back just as it was entered.
  claim result.feet() == feet and result.inches() == inches and result.fraction() == fraction
  claim result.quarters == (feet * 12 + inches) * 4 + Int(fraction)

  Depth { quarters: feet * quarters_per_foot + inches * quarters_per_inch + fraction.quarters }
}

pub fn Depth.feet(self) -> Feet { @quarters / quarters_per_foot }
pub fn Depth.inches(self) -> Inches { @quarters % quarters_per_foot / quarters_per_inch }
pub fn Depth.fraction(self) -> Fraction { Fraction.all[@quarters % quarters_per_inch] }

pub Depth is Shown {
  fn text(self) -> Text {
    spec mark = match @quarters % 4 {
      1 => "¼"
      2 => "½"
      3 => "¾"
      else => ""
    }

    claim result == "{@quarters / 48} ft {@quarters / 4 % 12}{mark} in"

    "{@feet()} ft {@inches()}{@fraction().mark} in"
  }
}
