// Writes out a run's calculation, line by line, and what each correction did to it.
import ./depth { quarters_per_foot, quarters_per_inch }
import ./runs { SoundRun }
import ./tanks { Tank }
import ./tickets { Ticket }
import ./volume { Percent, Stock }

pub data Line { key label: Text, working: Text, figure: Text }

fn line(label: Str, working: Str, figure: Str) -> Line { Line { label, working, figure } }

// Whether a line with this label has this figure.
pub spec fn Line.gives(self, label: Str, figure: [u8]) -> Bool {
  @label == label and @figure.bytes == figure
}

pub fn lines(run: SoundRun) -> List<Line> {
  // No step of a sale is left out, and each has its own figure beside its own label.
  claim if run.sale() is some(sale) {
    result.size == 9
      and result[0].gives("Opening barrels", "{sale.opening.observed}")
      and result[1].gives("Opening factor", "{sale.opening.factor}")
      and result[2].gives("Opening barrels at 60 °F", "{sale.opening.standard}")
      and result[3].gives("Closing barrels", "{sale.closing.observed}")
      and result[4].gives("Closing factor", "{sale.closing.factor}")
      and result[5].gives("Closing barrels at 60 °F", "{sale.closing.standard}")
      and result[6].gives("Gross barrels at 60 °F", "{sale.gross}")
      and result[7].gives("Sediment and water", "{sale.deduction}")
      and result[8].gives("Net barrels", "{sale.net}")
  } else {
    result.size == 4 and result[3].gives("Net barrels", "0.00")
  }

  sold = run.sale()
    else return stock_lines("Opening", run.tank, volume.stock(run.tank, run.opening))
      + [line("Net barrels", "The load stayed in the tank", "0.00")]

  stock_lines("Opening", run.tank, sold.opening)
    + stock_lines("Closing", run.tank, sold.closing)
    + [
      line(
        "Gross barrels at 60 °F",
        "{sold.opening.standard} - {sold.closing.standard}",
        "{sold.gross}",
      ),
      line("Sediment and water", "{sold.gross} × {sold.sediment}%", "{sold.deduction}"),
      line("Net barrels", "{sold.gross} - {sold.deduction}", "{sold.net}"),
    ]
}

fn stock_lines(name: Str, tank: Tank, stock: Stock) -> List<Line> {
  level = stock.gauge.depth
  sum = "{level.feet()} × {quarters_per_foot} + {level.inches()} × {quarters_per_inch}"
    + " + {level.fraction().quarters} = {level.quarters} quarter inches"
  [
    line("{name} barrels", "{sum}, in table {tank.number}", "{stock.observed}"),
    line(
      "{name} factor",
      "{stock.gauge.temperature} °F, in the correction table",
      "{stock.factor}",
    ),
    line("{name} barrels at 60 °F", "{stock.observed} × {stock.factor}", "{stock.standard}"),
  ]
}

pub data CorrectionLine { sediment: Text, net: Text, reason: Text }

// Whether a line goes from one figure to another, with the net barrels that each gives this run.
spec fn CorrectionLine.goes(self, run: SoundRun, from: Percent, to: Percent) -> Bool {
  run.outcome is :accepted(closing) and {
    before = volume.sale(run.tank, run.opening, closing, from)
    after = volume.sale(run.tank, run.opening, closing, to)
    @sediment == "{from}% to {to}%" and @net == "{before.net} to {after.net}"
  }
}

pub fn correction_lines(ticket: Ticket) -> List<CorrectionLine> {
  spec made = ticket.corrections
  claim result.size == made.size
    and every at in 0..made.size { result[at].reason == made[at].reason }

  // The list begins at the figure that was first written, and each line where the last one ended.
  claim if made.size > 0 {
    result[0].goes(ticket.run, ticket.run.sediment, made[0].sediment)
  }

  claim every at in 1..made.size {
    result[at].goes(ticket.run, made[at - 1].sediment, made[at].sediment)
  }

  (run, corrections) = (ticket.run, ticket.corrections)
  :accepted(closing) = run.outcome else return []

  List.filled_by(corrections.size, at => {
    was = if at == 0 { run.sediment } else { corrections[at - 1].sediment }
    before = volume.sale(run.tank, run.opening, closing, was)
    after = volume.sale(run.tank, run.opening, closing, corrections[at].sediment)
    CorrectionLine {
      sediment: "{before.sediment}% to {after.sediment}%",
      net: "{before.net} to {after.net}",
      reason: corrections[at].reason,
    }
  })
}
