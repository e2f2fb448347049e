// The proof that "Write it again" loses nothing. None of this is built.
import time { Date }
import unicode
import ../rules/books { Book }
import ../rules/runs { Run }
import ../rules/seals
import ../rules/volume { Gauge, Percent }
import ./drafts { Draft, GaugeFields }
import ./meaning
import ./review { Review }

// Unless it's edited, the form gives the same run as it did the first time, on that day or later,
// so long as the book expects the same seal, doesn't count the new one as used, and hasn't closed
// its month.
pub proof fn written_again_is_the_same(
  first: Draft,
  run: Run,
  book: Book,
  later_book: Book,
  today: Date,
  later: Date,
) {
  require Review(first, book, today).run == run and today <= later
  require later_book.expected_seal(run.tank) == book.expected_seal(run.tank)
  require if run.seals.fitted is some(seal) { not later_book.has_used(seal) }
  require later_book.months.lock_on(run.day) is none
  claim Review(Draft.from_run(run), later_book, later).run == run

  expected_seal = book.expected_seal(run.tank)
  again = Draft.from_run(run)
  prove meaning.day(again, later) == run.day
  gauge_reads_back(again, drafts.opening, run.opening)
  if run.outcome is :accepted(closing) { gauge_reads_back(again, drafts.closing, closing) }
  sediment_reads_back(again, run.sediment)
  seal_reads_back(meaning.entry(first, :seal_found))
  seal_reads_back(meaning.entry(first, :seal_fitted))
  trims_once(first.text(:rejection_reason))
  trims_once(first.text(:explanation))
  trims_once(first.text(:pumper))
  trims_once(first.text(:driver))
  trims_once(first.text(:remarks))
  prove meaning.spells_outcome(again, run.outcome)
  prove meaning.spells_seals(again, run.seals, expected_seal)
  prove meaning.spells(again, run, expected_seal, later)
}

proof fn gauge_reads_back(draft: Draft, fields: GaugeFields, gauge: Gauge) {
  require draft.shows_gauge(fields, gauge)
  claim meaning.quarters(draft, fields.feet, fields.inches, fields.fraction) == gauge.depth.quarters
  claim meaning.degrees(draft, fields.temperature) == gauge.temperature

  // None of the four entries has spaces, so each is read just as it was filled in.
  nothing_to_trim(draft.text(fields.feet))
  nothing_to_trim(draft.text(fields.inches))
  nothing_to_trim(draft.text(fields.fraction))
  nothing_to_trim(draft.text(fields.temperature))
}

proof fn sediment_reads_back(draft: Draft, sediment: Percent) {
  require draft.text(:sediment) == "{sediment}"
  claim meaning.sediment(draft) == sediment

  nothing_to_trim(draft.text(:sediment))
}

proof fn seal_reads_back(typed: Str) {
  claim if seals.read_seal(typed) is some(seal) {
    unicode.trim(seal) == seal and seals.read_seal(seal) == seal
  }

  if seals.read_seal(typed) is some(seal) { nothing_to_trim(seal) }
}

proof fn nothing_to_trim(text: Str) {
  require every byte in text.bytes { byte is '!'..='~' }
  claim unicode.trim(text) == text
}

proof fn trims_once(text: Str) { claim unicode.trim(unicode.trim(text)) == unicode.trim(text) }
