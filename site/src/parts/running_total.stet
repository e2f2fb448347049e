// What the readings come to, kept up to date as they're typed.
import ../pad
import ../rules/comparison
import ../rules/volume { Sale }
import ./comparisons { Comparisons }
import ./tank_drawing { TankDrawing }

pub view RunningTotal() {
  <div class="scene dark">
    <TankDrawing
      tank={pad.draft.tank}
      left_at={pad.previous.map(ticket => ticket.run.last_gauge().depth)}
      opening={pad.reviewed.arrival.depth}
      closing={pad.reviewed.closing_depth}
      seal={pad.expected_seal}
    />
    <Figures sale={pad.reviewed.sale}/>
  </div>
  <div class="card">
    if pad.previous is some(ticket) {
      <h2>"Compared with " <a href="/tickets/{ticket.number}">"ticket {ticket.number}"</a></h2>
      <Comparisons rows={comparison.compare(ticket.run, pad.reviewed.arrival)}/>
    } else {
      <p class="muted">"This tank has no earlier ticket to compare with."</p>
    }
  </div>
}

view Figures(sale: Sale?) {
  <div class="figures">
    if sale is some(sold) {
      for (name, stock) in [("Opening", sold.opening), ("Less closing", sold.closing)] key name {
        <p><span>"{name}, {stock.observed} × {stock.factor}"</span><b>"{stock.standard}"</b></p>
      }
      <p><span>"Less sediment and water, {sold.sediment}%"</span><b>"{sold.deduction}"</b></p>
      <p class="net"><span>"Net barrels"</span><b>"{sold.net}"</b></p>
    } else {
      <p class="waiting">{why_no_sale(pad.draft.is_rejected, pad.is_too_wet)}</p>
      <p class="net">
        <span>"Net barrels"</span>
        <b>
          if pad.draft.is_rejected { "0.00" } else { "---.--" }
        </b>
      </p>
    }
  </div>
}

table why_no_sale(is_rejected: Bool, is_too_wet: Bool) -> Str {
  true  | _     => "A rejected load stays in the tank, so nothing is sold."
  false | true  => "This oil is too wet for the buyer to take."
  false | false => "The sum appears here once both gauges and the sediment test are in order."
}
