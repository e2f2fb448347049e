// A month's statement as it's printed.
import locale
import ../rules/dates { month_title }
import ../rules/lease
import ../rules/statements { Balance, Production, Statement, TankSales }
import ../rules/tanks { Barrels }
import ../rules/tickets { Sold }
import ../rules/volume { Stock }
import ./sheet { Boxes, Caution, Entry, FinePrint, Masthead, Note, RunningTitle, Sheet, Stamp }

pub view StatementPaper(statement: Statement) {
  mark = if statement.is_practice { statements.practice_mark } else { "" }
  month = month_title(statement.month)

  <Sheet>
    <Masthead kind="Statement for" serial={month} mark={mark}>
      if statement.revision() > 1 {
        <strong class="revision">"Revision {statement.revision()}"</strong>
      }
      if statement.production is none {
        <Stamp label="Not closed" name="open"/>
      } else {
        <Stamp label="Closed" name="closed"/>
      }
    </Masthead>
    <Boxes class="parties">
      <Entry label="Lease" text={lease.name}/>
      <Entry label="Seller" text={lease.operator}/>
      <Entry label="Buyer" text={lease.buyer}/>
    </Boxes>
    <Sales statement={statement}/>
    if statement.production is some(production) {
      <Stocks production={production}/>
      <h2>"Oil produced"</h2>
      <Balances production={production}/>
    }
    if statement.revision() > 1 {
      <h2>"Why it was reopened"</h2>
      for at, reason in statement.reasons key at {
        <Note label="For revision {at + 2}" text={reason}/>
      }
    }
    <footer>
      <FinePrint>
        "Barrels are at 60 °F. Each total adds up the printed figures, and rejected and void tickets count as 0.00. "
        "The tables are made up, and aren't for a real sale."
      </FinePrint>
      <RunningTitle kind="Statement for" serial={month} mark={mark}/>
    </footer>
  </Sheet>
}

view Sales(statement: Statement) {
  <h2>"Oil sold"</h2>
  <table class="sales" aria-label="Oil sold">
    <thead>
      <tr>
        <th>"Ticket"</th>
        <th>"Date"</th>
        <th>"Status"</th>
        <th class="figure">"Gross barrels"</th>
        <th class="figure">"Sediment and water"</th>
        <th class="figure">"Net barrels"</th>
      </tr>
    </thead>
    for sales in statement.tanks { <TankTickets sales={sales}/> }
    // This isn't a tfoot, which would be printed again at the foot of every sheet.
    <tbody>
      <tr class="lease">
        <th scope="row" colspan="3">"Lease total"</th>
        <SoldCells sold={statement.sold}/>
      </tr>
    </tbody>
  </table>
}

view TankTickets(sales: TankSales) {
  <tbody>
    <tr class="tank"><th scope="rowgroup" colspan="6">{sales.tank.title()}</th></tr>
    for line in sales.lines {
      <tr>
        <td><a href="/tickets/{line.number}">"{line.number}"</a></td>
        <td>{locale.date(line.day, :month_and_day)}</td>
        <td>{line.status.label}</td>
        <SoldCells sold={line.sold}/>
      </tr>
    }
    if sales.lines.is_empty() { <tr><td colspan="6">"No tickets"</td></tr> }
    <tr class="total">
      <th scope="row" colspan="3">"{sales.tank.title()} total"</th>
      <SoldCells sold={sales.sold}/>
    </tr>
  </tbody>
}

view SoldCells(sold: Sold) {
  <Figure barrels={sold.gross}/>
  <Figure barrels={sold.deduction}/>
  <Figure barrels={sold.net}/>
}

view Stocks(production: Production) {
  <h2>"Stock at 60 °F"</h2>
  <table class="stocks" aria-label="Stock at 60 °F">
    <thead>
      <tr>
        <th>"Stock"</th>
        <th>"Gauge"</th>
        <th class="figure">"Tank's table × factor"</th>
        <th class="figure">"Barrels"</th>
      </tr>
    </thead>
    <tbody>
      for part in production.tanks {
        <StockRow label="{part.tank.title()} opening" stock={part.opening}/>
        <StockRow label="{part.tank.title()} closing" stock={part.closing}/>
      }
    </tbody>
  </table>
}

view StockRow(label: Str, stock: Stock) {
  <tr>
    <td>{label}</td>
    <td>"{stock.gauge}"</td>
    <td class="figure">"{stock.observed} × {stock.factor}"</td>
    <Figure barrels={stock.standard}/>
  </tr>
}

pub view Balances(production: Production) {
  <table class="balances" aria-label="Oil produced">
    <thead>
      <tr>
        <th>"Tank"</th>
        <th class="figure">"Closing stock"</th>
        <th class="figure">"Plus net barrels sold"</th>
        <th class="figure">"Less opening stock"</th>
        <th class="figure">"Barrels produced"</th>
      </tr>
    </thead>
    <tbody>
      for part in production.tanks {
        <tr><td>{part.tank.title()}</td><BalanceCells balance={part.balance}/></tr>
      }
      <tr class="lease"><td>"Lease"</td><BalanceCells balance={production.balance}/></tr>
    </tbody>
  </table>
  for part in production.tanks {
    if part.warning is some(warning) { <Caution text={warning}/> }
  }
}

view BalanceCells(balance: Balance) {
  <Figure barrels={balance.closing}/>
  <Figure barrels={balance.sold}/>
  <Figure barrels={balance.opening}/>
  <Figure barrels={balance.produced}/>
}

view Figure(barrels: Barrels) {
  <td class="figure">{statements.figure(barrels)}</td>
}
