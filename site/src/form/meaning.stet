// What a draft's entries mean, for claims to judge the reader by. None of this is built. It repeats
// some of reader.stet on purpose, and mustn't be merged with it, or one slip would change both.
import unicode
import ../rules/volume { Hundredths, Percent }
import ./drafts { Draft, Field }

// What's in a field, without the spaces around it.
pub spec fn entry(draft: Draft, field: Field) -> Text {
  unicode.trim(draft.typed.get(field) else "")
}

// The depth that three fields spell, in quarter inches. The fraction is 0 until one is chosen.
pub spec fn quarters(draft: Draft, feet: Field, inches: Field, fraction: Field) -> Int? {
  whole_feet = try parsed_int(entry(draft, feet))
  whole_inches = try parsed_int(entry(draft, inches))
  if whole_feet < 0 or not (0 <= whole_inches <= 11) { return none }

  extra = match entry(draft, fraction) {
    "quarter" => 1
    "half" => 2
    "three_quarters" => 3
    else => 0
  }

  (whole_feet * 12 + whole_inches) * 4 + extra
}

pub spec fn degrees(draft: Draft, field: Field) -> Int? {
  number = try parsed_int(entry(draft, field))
  if -20 <= number <= 160 { number } else { none }
}

// The sediment test, which may have a comma for its point and a percent sign after it.
pub spec fn sediment(draft: Draft) -> Percent? {
  typed = entry(draft, :sediment)
  number = (typed.strip_suffix("%") else typed).trim().replace(",", ".")
  if any byte in number.bytes { byte != '.' and not byte.is_digit() } { return none }
  Percent.of(try Hundredths.read(number))
}
