// Filled-in forms for a visitor who has no tank to gauge. Each one shows a rule at work.
import ../rules/books { Book }
import ../rules/depth { Depth }
import ../rules/tanks { Tank }
import ../rules/volume { Gauge }
import ./drafts { Draft }

pub table Example | label: Str {
  ordinary        | "An ordinary load"
  too_wet         | "A load that's too wet"
  strange_seal    | "A seal that doesn't match"
}

pub fn Example.draft(self, book: Book, tank: Tank) -> Draft {
  claim result.made_up == :everything

  var draft = Draft { tank, made_up: :everything }
  full = Depth(tank.height_feet * 4 / 5, 7, fraction: :quarter)
  draft.fill_gauge(drafts.opening, Gauge { depth: full, temperature: 72 })
  draft.fill_gauge(drafts.closing, Gauge { depth: Depth(1, 5, fraction: :half), temperature: 68 })
  draft.typed[:sediment] = if self == :too_wet { "1.60" } else { "0.35" }
  draft.typed[:seal_found] = if self == :strange_seal {
    unused_seal(book, 90_417)
  } else {
    book.expected_seal(tank)
  }

  draft.typed[:seal_fitted] = unused_seal(book, 48_104)
  draft.typed[:pumper] = "Wade Tolliver"
  draft.typed[:driver] = "Luz Herrera"
  draft
}

fn unused_seal(book: Book, lowest: Int) -> Text {
  var number = lowest
  while book.tank_sealed_by("{number}") is not none { number += 1 }
  "{number}"
}
