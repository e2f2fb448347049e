import fields
import router
import time { Month, Year, YearMonth }
import extra/data_table
import ../calendar
import ../office
import ../parts/frame { Frame }
import ../rules/dates { month_title }
import ../rules/statements { Statement }

data MonthRow { month: YearMonth }
pub MonthRow is fields.Fields

pub view MonthListScreen() at "/months" in Frame {
  <title>"Months"</title>
  <header>
    <hgroup>
      <h1>"Months"</h1>
      <p>"Each month has a statement. Close it once it's over, to add what the lease produced."</p>
    </hgroup>
  </header>
  <div class="card stack"><MonthTable/></div>
  <MonthPicker/>
}

view MonthTable() {
  live rows = statements.listed_months(office.book, calendar.today).map(month => MonthRow { month })
  live columns = [
    data_table.column("month", "Month"),
    data_table.column("status", "Status", cell_class: "card-top", has_data: false),
    data_table.column("sold", "Net barrels sold", numeric: true, has_data: false),
    data_table.column("produced", "Barrels produced", numeric: true, has_data: false),
  ]
  live listing = data_table.table(@rows, row => "{row.month}", @columns, default_sort: "-month")

  <data_table.Table table={@listing} label="Months">
    view cell(row, field) {
      match field {
        "month" => <a class="row-link" href="/months/{row.month}">{month_title(row.month)}</a>
        else => <StatementCell statement={Statement(office.book, row.month)} field={field}/>
      }
    }
  </data_table.Table>
  <data_table.Footer table={@listing}/>
}

view StatementCell(statement: Statement, field: Str) {
  match (field, statement.production) {
    ("status", none) => <span class="badge">"Not closed"</span>
    ("status", _) => <span class="badge success">"Closed"</span>
    ("sold", _) => "{statements.figure(statement.sold.net)}"
    (_, some(production)) => "{statements.figure(production.balance.produced)}"
    (_, none) => {}
  }
}

view MonthPicker() {
  var month: Month = calendar.today.month
  var year: Year? = calendar.today.year

  fn open() {
    chosen = YearMonth { year: @year else return, month: @month }
    router.push("/months/{chosen}")
  }

  <form class="card screen-only" on.submit={open()}>
    <label>
      "Another month"
      <select value={edit @month}>
        for at, name in time.month_names key at { <option value="{at + 1}">{name}</option> }
      </select>
    </label>
    <label>"Year" <input inputmode="numeric" size="5" required value={edit @year}/></label>
    <button>"Open its statement"</button>
  </form>
}
