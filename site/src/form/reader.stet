// Reads a draft one field at a time, and notes what's wrong with each.
import time { Date }
import unicode
import ../rules/dates { first_day }
import ../rules/depth { Depth, Feet, Fraction, Inches }
import ../rules/seals { Seal, longest_seal }
import ../rules/temperatures { Degrees, coldest, hottest }
import ../rules/volume { Gauge, Hundredths, Percent }
import ../rules/words { Words, read_words }
import ./drafts { Draft, Field, GaugeFields }
import ./meaning

pub data Reader { draft: Draft, problems: Map<Field, Text> = Map() }

pub fn Reader.text(self, field: Field) -> Text { unicode.trim(@draft.text(field)) }

// Passes a value on, and notes the problem if there isn't one.
fn Reader.needs<T: Owned>(edit self, field: Field, take value: T?, problem: Str) -> T? {
  if value is none { @problems[field] = problem }
  value
}

pub fn Reader.depth(edit self, fields: GaugeFields) -> Depth? {
  // A depth is read to the very quarter inch that was entered, whenever the tank is that high.
  spec entered = meaning.quarters(old @draft, fields.feet, fields.inches, fields.fraction)
  claim if entered is some(quarters) and quarters <= @draft.tank.height_feet * 48 {
    result is some(level) and level.quarters == quarters
  } else {
    result is none
  }

  feet = @needs(
    fields.feet,
    parse_feet(@text(fields.feet)),
    "Enter whole feet, up to {@draft.tank.height_feet}.",
  )
  inches = @needs(fields.inches, parse_inches(@text(fields.inches)), "Enter whole inches, 0 to 11.")
  fraction = Fraction.from_name(@text(fields.fraction)) else :zero
  measured = Depth(try feet, try inches, fraction: fraction)
  if @draft.tank.has_entry_for(measured) { return measured }

  @problems[fields.feet] = "{@draft.tank.title()} is only {@draft.tank.height_feet} ft high."
  none
}

pub fn Reader.temperature(edit self, field: Field) -> Degrees? {
  claim result == meaning.degrees(@draft, field)

  @needs(field, parse_degrees(@text(field)), "Enter whole degrees, {coldest} to {hottest}.")
}

pub fn Reader.sediment(edit self) -> Percent? {
  claim result == meaning.sediment(@draft)

  @needs(:sediment, parse_percent(@text(:sediment)), "Enter a percentage, such as 0.35.")
}

pub fn Reader.seal(edit self, field: Field) -> Seal? {
  problem = "Enter the seal's number, in up to {longest_seal} letters and digits."
  @needs(field, seals.read_seal(@text(field)), problem)
}

pub fn Reader.words(edit self, field: Field, problem: Str) -> Words? {
  @needs(field, read_words(@text(field)), problem)
}

pub fn Reader.day(edit self, today: Date) -> Date? {
  day = try @needs(:day, Date.parse(@draft.day_text(today)), "Enter the date.")
  if first_day <= day <= today { return day }

  @problems[:day] = if day < first_day {
    "A ticket can't be dated before January 1, {first_day.year}. Check the year."
  } else {
    "That day hasn't come yet."
  }

  none
}

pub fn gauge_of(level: Depth?, temperature: Degrees?) -> Gauge? {
  Gauge { depth: try level, temperature: try temperature }
}

fn parse_feet(text: Str) -> Feet? { Feet.of(try text.to_int()) }
fn parse_inches(text: Str) -> Inches? { Inches.of(try text.to_int()) }
fn parse_degrees(text: Str) -> Degrees? { Degrees.of(try text.to_int()) }

// Takes ".4", "0,4" and "0.4%" alike. It never rounds, which could bring a load under the limit.
pub fn parse_percent(text: Str) -> Percent? {
  claim every share: Percent {
    if text == "{share}" { result == share }
  }

  number = (text.strip_suffix("%") else text).trim().replace(",", ".")
  if not number.bytes.all(byte => byte is '0'..='9' | '.') { return none }
  Percent.of(try Hundredths.read(number))
}

expect [".4", "0,4", "0.40 %", "00.4"].all(text => parse_percent(text) == 0.40)
expect parse_percent("1.") == 1 and parse_percent("100") == 100

expect ["", ".", "%", "1.004", "-0.1", "100.01", "1.2.3", "1e2"].all(
  text => parse_percent(text) is none
)

expect [".e5", "1.e", "1.5e-1"].all(text => parse_percent(text) is none)
