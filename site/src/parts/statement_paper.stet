// A month's statement as it's printed.
import locale
import ../rules/lease
import ../rules/months
import ../rules/statements { Sold, Statement, TankSales }
import ../rules/tanks { Barrels }
import ./sheet { Boxes, Entry, FinePrint, Masthead, RunningTitle, Sheet, Stamp }

pub view StatementPaper(statement: Statement) {
  mark = if statement.is_practice { statements.practice_mark } else { "" }
  month = months.title(statement.month)

  <Sheet>
    <Masthead kind="Statement for" serial={month} mark={mark}>
      <Stamp label="Not closed" name="open"/>
    </Masthead>
    <Boxes class="parties">
      <Entry label="Lease" text={lease.name}/>
      <Entry label="Seller" text={lease.operator}/>
      <Entry label="Buyer" text={lease.buyer}/>
    </Boxes>
    <Sales statement={statement}/>
    <footer>
      <FinePrint>
        "Barrels are at 60 °F. Each total adds up the printed figures, and rejected and void tickets count as 0.00. "
        "The tables are made up, and aren't for a real sale."
      </FinePrint>
      <RunningTitle kind="Statement for" serial={month} mark={mark}/>
    </footer>
  </Sheet>
}

view Sales(statement: Statement) {
  <h2>"Oil sold"</h2>
  <table class="sales" aria-label="Oil sold">
    <thead>
      <tr>
        <th>"Ticket"</th>
        <th>"Date"</th>
        <th>"Status"</th>
        <th class="figure">"Gross barrels"</th>
        <th class="figure">"Sediment and water"</th>
        <th class="figure">"Net barrels"</th>
      </tr>
    </thead>
    for sales in statement.tanks { <TankTickets sales={sales}/> }
    // This isn't a tfoot, which would be printed again at the foot of every sheet.
    <tbody>
      <tr class="lease">
        <th scope="row" colspan="3">"Lease total"</th>
        <SoldCells sold={statement.sold}/>
      </tr>
    </tbody>
  </table>
}

view TankTickets(sales: TankSales) {
  <tbody>
    <tr class="tank"><th scope="rowgroup" colspan="6">{sales.tank.title()}</th></tr>
    for line in sales.lines {
      <tr>
        <td><a href="/tickets/{line.number}">"{line.number}"</a></td>
        <td>{locale.date(line.day, :month_and_day)}</td>
        <td>{line.status.label}</td>
        <SoldCells sold={line.sold}/>
      </tr>
    }
    if sales.lines.is_empty() { <tr><td colspan="6">"No tickets"</td></tr> }
    <tr class="total">
      <th scope="row" colspan="3">"{sales.tank.title()} total"</th>
      <SoldCells sold={sales.sold}/>
    </tr>
  </tbody>
}

view SoldCells(sold: Sold) {
  <Figure barrels={sold.gross}/>
  <Figure barrels={sold.deduction}/>
  <Figure barrels={sold.net}/>
}

view Figure(barrels: Barrels) {
  <td class="figure">{statements.figure(barrels)}</td>
}
