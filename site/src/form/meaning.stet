// What a draft's entries mean, for claims to judge the reader by. None of this is built. It repeats
// some of reader.stet on purpose, and mustn't be merged with it, or one slip would change both.
import time { Date }
import unicode
import ../rules/runs { Outcome, Run }
import ../rules/seals { Seals }
import ../rules/volume { Hundredths, Percent }
import ../rules/words { read_words }
import ./drafts { Draft, Field }

// What's in a field, without the spaces around it.
pub spec fn entry(draft: Draft, field: Field) -> Text {
  unicode.trim(draft.typed.get(field) else "")
}

// The depth that three fields spell, in quarter inches. The fraction is 0 until one is chosen.
pub spec fn quarters(draft: Draft, feet: Field, inches: Field, fraction: Field) -> Int? {
  whole_feet = try parsed_int(entry(draft, feet))
  whole_inches = try parsed_int(entry(draft, inches))
  if whole_feet < 0 or not (0 <= whole_inches <= 11) { return none }

  extra = match entry(draft, fraction) {
    "quarter" => 1
    "half" => 2
    "three_quarters" => 3
    else => 0
  }

  (whole_feet * 12 + whole_inches) * 4 + extra
}

pub spec fn degrees(draft: Draft, field: Field) -> Int? {
  number = try parsed_int(entry(draft, field))
  if -20 <= number <= 160 { number } else { none }
}

// The sediment test, which may have a comma for its point and a percent sign after it.
pub spec fn sediment(draft: Draft) -> Percent? {
  typed = entry(draft, :sediment)
  number = (typed.strip_suffix("%") else typed).trim().replace(",", ".")
  if any byte in number.bytes { byte != '.' and not byte.is_digit() } { return none }
  Percent.of(try Hundredths.read(number))
}

// Whether every part of this run is what was entered in that part's own field.
pub spec fn spells(draft: Draft, run: Run, expected_seal: Str, today: Date) -> Bool {
  run.tank == draft.tank
    and day(draft, today) == run.day
    and quarters(draft, :opening_feet, :opening_inches, :opening_fraction)
      == run.opening.depth.quarters
    and degrees(draft, :opening_temperature) == run.opening.temperature
    and sediment(draft) == run.sediment
    and spells_outcome(draft, run.outcome)
    and spells_seals(draft, run.seals, expected_seal)
    and read_words(entry(draft, :pumper)) == run.pumper
    and read_words(entry(draft, :driver)) == run.driver
    and entry(draft, :remarks) == run.remarks
}

pub spec fn day(draft: Draft, today: Date) -> Date? {
  if draft.typed.get(:day) is some(typed) { Date.parse(typed) } else { today }
}

pub spec fn spells_outcome(draft: Draft, outcome: Outcome) -> Bool {
  match outcome {
    :accepted(closing) => not draft.is_rejected
      and quarters(draft, :closing_feet, :closing_inches, :closing_fraction)
        == closing.depth.quarters
      and degrees(draft, :closing_temperature) == closing.temperature
    :rejected(reason) => draft.is_rejected and read_words(entry(draft, :rejection_reason)) == reason
  }
}

// A new seal counts whether the load was accepted or not. An explanation only counts if the seal
// differs, since it may be left over from a number that was mistyped.
pub spec fn spells_seals(draft: Draft, valve: Seals, expected_seal: Str) -> Bool {
  seals.read_seal(entry(draft, :seal_found)) == valve.found
    and seals.read_seal(entry(draft, :seal_fitted)) == valve.fitted
    and (valve.fitted is none) == entry(draft, :seal_fitted).is_empty()
    and if valve.found == expected_seal {
      valve.explanation is none
    } else {
      valve.explanation == read_words(entry(draft, :explanation))
    }
}
