// A ticket that's being written, kept just as it was typed.
import json { Json }
import time { Date }
import ../rules/books { Book }
import ../rules/runs { Run }
import ../rules/tanks { Tank }
import ../rules/tickets { Ticket }
import ../rules/volume { Gauge }

// These are in the order that they have on the form.
pub type Field =
  | opening_feet
  | opening_inches
  | opening_fraction
  | opening_temperature
  | sediment
  | rejection_reason
  | closing_feet
  | closing_inches
  | closing_fraction
  | closing_temperature
  | seal_found
  | seal_fitted
  | explanation
  | day
  | pumper
  | driver
  | remarks

pub data GaugeFields { name: Text, feet: Field, inches: Field, fraction: Field, temperature: Field }

pub const opening = GaugeFields {
  name: "Opening",
  feet: :opening_feet,
  inches: :opening_inches,
  fraction: :opening_fraction,
  temperature: :opening_temperature,
}

pub const closing = GaugeFields {
  name: "Closing",
  feet: :closing_feet,
  inches: :closing_inches,
  fraction: :closing_fraction,
  temperature: :closing_temperature,
}

// How much of a form came from an example or a practice ticket, and so mustn't reach a real book.
// The pumper's name may have been carried over from such a form to a blank one.
pub type MadeUp = nothing | pumper | everything

pub data Draft {
  tank: Tank = :north,
  is_rejected: Bool = false,
  typed: Map<Field, Text> = Map(),
  made_up: MadeUp = :nothing,
}

pub Draft is Json

pub fn Draft.text(self, field: Field) -> Text { @typed.get(field) else "" }

// A ticket is dated today until someone changes that.
pub fn Draft.day_text(self, today: Date) -> Text { @typed.get(:day) else "{today}" }

// The pumper's name doesn't count, since it's carried over from the last ticket.
pub fn Draft.is_blank(self) -> Bool {
  @typed.all((field, text) => field == :pumper or text.is_blank())
}

pub fn Draft.enter(edit self, field: Field, text: Str) {
  // No amount of editing makes an example real, or a real form an example.
  claim (@made_up == :everything) == (old @made_up == :everything)
  claim if old @made_up == :nothing { @made_up == :nothing }

  @typed[field] = text
  if field == :pumper and @made_up == :pumper { @made_up = :nothing }
}

// Returns a fresh form for the same pumper.
pub fn Draft.next(self) -> Draft {
  var fresh = Draft { tank: @tank, made_up: if @made_up == :nothing { :nothing } else { :pumper } }
  fresh.typed[:pumper] = @text(:pumper)
  fresh
}

pub fn Draft.drop_what_was_made_up(edit self) {
  claim @made_up == :nothing
  claim every field: Field {
    is_made_up = old @made_up == :everything or (old @made_up == :pumper and field == :pumper)
    @text(field) == if is_made_up { "" } else { old @text(field) }
  }

  match @made_up {
    :nothing => {}
    :pumper => @enter(:pumper, "")
    :everything => self = Draft { tank: @tank, made_up: :nothing }
  }
}

pub spec fn Draft.shows_gauge(self, fields: GaugeFields, gauge: Gauge) -> Bool {
  @text(fields.feet) == "{gauge.depth.feet()}"
    and @text(fields.inches) == "{gauge.depth.inches()}"
    and @text(fields.fraction) == gauge.depth.fraction().name
    and @text(fields.temperature) == "{gauge.temperature}"
}

pub fn Draft.from_run(run: Run) -> Draft {
  // Every part of the run is put back in its own field.
  claim result.tank == run.tank and result.typed.get(:day) == "{run.day}"
  claim result.shows_gauge(opening, run.opening) and result.text(:sediment) == "{run.sediment}"
  claim match run.outcome {
    :accepted(gauge) => not result.is_rejected and result.shows_gauge(closing, gauge)
    :rejected(reason) => result.is_rejected and result.text(:rejection_reason) == reason
  }

  claim result.text(:seal_found) == run.seals.found
  claim result.typed.get(:seal_fitted) == run.seals.fitted
  claim result.typed.get(:explanation) == run.seals.explanation
  claim result.text(:pumper) == run.pumper and result.text(:driver) == run.driver
  claim result.text(:remarks) == run.remarks

  var draft = Draft { tank: run.tank, is_rejected: run.outcome is :rejected(_) }
  draft.fill_gauge(opening, run.opening)
  match run.outcome {
    :accepted(gauge) => draft.fill_gauge(closing, gauge)
    :rejected(reason) => draft.typed[:rejection_reason] = reason
  }

  draft.typed[:sediment] = "{run.sediment}"
  draft.typed[:seal_found] = run.seals.found
  if run.seals.fitted is some(fitted) { draft.typed[:seal_fitted] = fitted }
  if run.seals.explanation is some(explanation) { draft.typed[:explanation] = explanation }
  draft.typed[:day] = "{run.day}"
  draft.typed[:pumper] = run.pumper
  draft.typed[:driver] = run.driver
  draft.typed[:remarks] = run.remarks
  draft
}

// Returns the form for writing one of this book's tickets again.
pub fn Draft.from_ticket(book: Book, ticket: Ticket) -> Draft {
  // An explanation says what happened to one seal, and is never offered for another.
  spec was_expected = tickets.seal_after(book.previous(ticket), ticket.run.tank)
  claim if book.expected_seal(ticket.run.tank) == was_expected {
    result == Draft.from_run(ticket.corrected_run())
  } else {
    result.typed.get(:explanation) is none
  }

  claim result.text(:sediment) == "{ticket.sediment()}"

  var run: Run = ticket.corrected_run()
  if book.expected_seal(run.tank) != tickets.seal_after(book.previous(ticket), run.tank) {
    run.seals.explanation = none
  }

  Draft.from_run(run)
}

pub fn Draft.fill_gauge(edit self, fields: GaugeFields, gauge: Gauge) {
  claim if fields == opening or fields == closing { @shows_gauge(fields, gauge) }
  claim @tank == old @tank and @is_rejected == old @is_rejected
  claim every other: Field {
    if other != fields.feet
        and other != fields.inches
        and other != fields.fraction
        and other != fields.temperature {
      @typed.get(other) == (old @typed).get(other)
    }
  }

  @typed[fields.feet] = "{gauge.depth.feet()}"
  @typed[fields.inches] = "{gauge.depth.inches()}"
  @typed[fields.fraction] = gauge.depth.fraction().name
  @typed[fields.temperature] = "{gauge.temperature}"
}
