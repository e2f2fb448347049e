// Works out all that can be said about a draft so far. It asks the same rules as the book does, so
// that each refusal can be explained beside its field, but the book has the last word.
import time { Date }
import ../rules/books { Book, SealUse }
import ../rules/comparison { Arrival }
import ../rules/depth { Depth }
import ../rules/lease
import ../rules/refusals { Refusal }
import ../rules/runs { Outcome, Run }
import ../rules/seals { Seal, Seals }
import ../rules/temperatures { Degrees }
import ../rules/volume { Gauge, Sale }
import ./drafts { Draft, Field }
import ./meaning
import ./reader { Reader, gauge_of }

pub data Review {
  arrival: Arrival,
  closing_depth: Depth?,
  loading_warning: Text?,
  sale: Sale?,  // This is known before the seals and the names are.
  run: Run?,    // This is none while there's any problem.
  problems: Map<Field, Text>,
}

pub spec fn is_in_order(run: Run, book: Book, today: Date) -> Bool {
  book.takes(run) and run.day <= today
}

pub fn Review.new(draft: Draft, book: Book, today: Date) -> Review {
  spec expected_seal = book.expected_seal(draft.tank)

  // The run has all that was entered and nothing else, and it's one that the book will take.
  claim if result.run is some(run) { meaning.spells(draft, run, expected_seal, today) }
  claim if result.run is some(run) { is_in_order(run, book, today) }

  // The sum and the comparison beside the form are the ones that the ticket will have.
  claim if result.run is some(run) and run.fault() is none {
    result.sale == run.sale() and result.arrival == comparison.arrival_of(run)
  }

  // So is the warning about its two temperatures.
  claim if result.run is some(run) and run.fault() is none {
    result.loading_warning == comparison.loading_warning_of(run)
  }

  // A form that's in order is never refused, and one that's refused is always told why.
  claim every run: Run {
    if meaning.spells(draft, run, expected_seal, today) and is_in_order(run, book, today) {
      result.run == run
    }
  }

  claim (result.run is none) == not result.problems.is_empty()

  var fields = Reader { draft }
  arrival = read_arrival(edit fields, today)
  if arrival.day is some(day) and book.months.lock_on(day) is some(latest) {
    fields.problems[:day] = Refusal.locked(latest).describe()
  }

  closing_depth = if draft.is_rejected { none } else { fields.depth(drafts.closing) }
  closing_temperature = if draft.is_rejected {
    none
  } else {
    fields.temperature(:closing_temperature)
  }

  outcome = read_outcome(edit fields, arrival, gauge_of(closing_depth, closing_temperature))
  valve = read_seals(edit fields, arrival.seal, book)
  run = sign(edit fields, arrival, outcome, valve)
  Review {
    arrival,
    closing_depth,
    loading_warning: warning_about(arrival.temperature, closing_temperature),
    sale: sale_of(draft, arrival, outcome),
    run,
    problems: fields.problems,
  }
}

pub fn Review.first_problem(self) -> Field? { Field.all.first_where(field => @problems.has(field)) }

fn read_arrival(edit fields: Reader, today: Date) -> Arrival {
  Arrival {
    day: fields.day(today),
    depth: fields.depth(drafts.opening),
    temperature: fields.temperature(:opening_temperature),
    sediment: fields.sediment(),
    seal: fields.seal(:seal_found),
  }
}

fn warning_about(opening: Degrees?, closing: Degrees?) -> Text? {
  comparison.loading_warning(try opening, try closing)
}

fn read_outcome(edit fields: Reader, arrival: Arrival, closing_gauge: Gauge?) -> Outcome? {
  if fields.draft.is_rejected {
    return :rejected(try fields.words(:rejection_reason, "Say why the load was rejected."))
  }

  is_too_wet = arrival.sediment is some(sediment) and lease.is_over_limit(sediment)
  if is_too_wet {
    fields.problems[:sediment] =
      "A load above {lease.sediment_limit}% can't be ticketed as accepted."
  }

  closing = try closing_gauge
  opening = try gauge_of(arrival.depth, arrival.temperature)
  if volume.gauge_fault(fields.draft.tank, opening, closing) is some(fault) {
    fields.problems[:closing_feet] = describe(fault)
    return none
  }

  if is_too_wet { none } else { :accepted(closing) }
}

table describe(fault: volume.GaugeFault) -> Str {
  :above_the_table    => "That's above the top of the tank."
  :level_did_not_fall => "The closing depth has to be below the opening depth."
  :no_oil_at_standard => "Cooling alone explains that drop. Check both depths and temperatures."
}

fn sale_of(draft: Draft, arrival: Arrival, outcome: Outcome?) -> Sale? {
  :accepted(closing) = try outcome else return none
  volume.sale(
    draft.tank,
    try gauge_of(arrival.depth, arrival.temperature),
    closing,
    try arrival.sediment,
  )
}

fn read_seals(edit fields: Reader, found: Seal?, book: Book) -> Seals? {
  is_left_shut = fields.draft.is_rejected and fields.text(:seal_fitted).is_empty()
  fitted = if is_left_shut { none } else { fields.seal(:seal_fitted) }
  if fitted is some(seal) and book.first_use_of(seal) is some(earlier) {
    fields.problems[:seal_fitted] = describe_reuse(seal, earlier)
  } else if fitted is not none and fitted == found {
    fields.problems[:seal_fitted] = "A seal that was cut can't be fitted again."
  }

  var valve = Seals { found: try found, fitted }
  expected_seal = book.expected_seal(fields.draft.tank)
  if not valve.account_for(expected_seal) {
    valve.explanation = fields.words(:explanation, "Say what happened to seal {expected_seal}.")
  }

  valve
}

fn describe_reuse(seal: Str, earlier: SealUse) -> Text {
  match earlier {
    :on_ticket(number) => "A seal is fitted only once, and {seal} is already on ticket {number}."
    :first_on(tank) => "A seal is fitted only once, and {seal} was the first on {tank.title()}."
  }
}

fn sign(edit fields: Reader, arrival: Arrival, outcome: Outcome?, valve: Seals?) -> Run? {
  pumper = fields.words(:pumper, "Enter the pumper's name.")
  driver = fields.words(:driver, "Enter the driver's name.")
  if not fields.problems.is_empty() { return none }

  Run {
    tank: fields.draft.tank,
    day: try arrival.day,
    opening: try gauge_of(arrival.depth, arrival.temperature),
    sediment: try arrival.sediment,
    outcome: try outcome,
    seals: try valve,
    pumper: try pumper,
    driver: try driver,
    remarks: fields.text(:remarks),
  }
}
