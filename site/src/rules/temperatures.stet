// The factor for each temperature, which the page calls the correction table. Oil swells as it
// warms, so it's sold by the room that it would take up at 60 °F. This table is made up, though
// it's close to that of a light crude.

pub const standard_degrees = 60
pub const coldest = -20
pub const hottest = 160

// A temperature in whole degrees Fahrenheit, for which the table has an entry.
pub type Degrees = Int where coldest <= it <= hottest
pub type Factor = Decimal(4)

pub fn factor_at(temperature: Degrees) -> Factor {
  claim 0.95 <= result <= 1.04
  claim (result == 1) == (temperature == 60)

  warmth = temperature - standard_degrees
  shrinkage = (47_000 * warmth + 15 * warmth * warmth + 5000).floor_div(10_000)
  Factor.units(10_000 - shrinkage)
}

// Heating a tank never makes its oil worth more.
pub proof fn warmer_counts_for_less(cooler: Degrees, warmer: Degrees) {
  require cooler < warmer
  claim factor_at(cooler) > factor_at(warmer)
}

expect [-20, 41, 60, 80, 160].map(degrees => "{factor_at(degrees)}")
  == ["1.0366", "1.0089", "1.0000", "0.9905", "0.9515"]
