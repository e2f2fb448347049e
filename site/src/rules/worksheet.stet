// Writes out a run's calculation, line by line.
import ./depth { quarters_per_foot, quarters_per_inch }
import ./runs { SoundRun }
import ./tanks { Tank }
import ./volume { Stock }

pub data Line { key label: Text, working: Text, figure: Text }

fn line(label: Str, working: Str, figure: Str) -> Line { Line { label, working, figure } }

pub fn lines(run: SoundRun) -> List<Line> {
  sold = run.sale()
    else return stock_lines("Opening", run.tank, volume.stock(run.tank, run.opening))
      + [line("Net barrels", "The load stayed in the tank", "0.00")]

  stock_lines("Opening", run.tank, sold.opening)
    + stock_lines("Closing", run.tank, sold.closing)
    + [
      line(
        "Gross barrels at 60 °F",
        "{sold.opening.standard} - {sold.closing.standard}",
        "{sold.gross}",
      ),
      line("Sediment and water", "{sold.gross} × {sold.sediment}%", "{sold.deduction}"),
      line("Net barrels", "{sold.gross} - {sold.deduction}", "{sold.net}"),
    ]
}

fn stock_lines(name: Str, tank: Tank, stock: Stock) -> List<Line> {
  level = stock.gauge.depth
  sum = "{level.feet()} × {quarters_per_foot} + {level.inches()} × {quarters_per_inch}"
    + " + {level.fraction().quarters} = {level.quarters} quarter inches"
  [
    line("{name} barrels", "{sum}, in table {tank.number}", "{stock.observed}"),
    line(
      "{name} factor",
      "{stock.gauge.temperature} °F, in the correction table",
      "{stock.factor}",
    ),
    line("{name} barrels at 60 °F", "{stock.observed} × {stock.factor}", "{stock.standard}"),
  ]
}
