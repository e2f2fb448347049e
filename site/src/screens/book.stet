import browser
import icons { Icon }
import locale
import uploads
import extra/data_table { DataTable, FilterOption, Query }
import widgets/menus
import ../calendar
import ../office
import ../parts/frame { Frame }
import ../rules/backup
import ../rules/books { Book }
import ../rules/ledger
import ../rules/seal_search
import ../rules/spreadsheet
import ../rules/tickets { Status }
import ../sample

pub view BookScreen() at "/tickets" in Frame {
  <title>"Ticket book"</title>
  <header>
    <hgroup>
      <h1>"Ticket book"</h1>
      <p>"Tickets are kept in this browser alone, so save a backup."</p>
    </hgroup>
    <div class="row">
      <StartOverMenu/>
      if not office.is_damaged {
        <button on.click={save_backup()}><Icon name={icons.save}/>"Save a backup"</button>
      }
      <uploads.FileButton
        multiple={false}
        on.files={for file in value { office.load_backup(file) }}
      >
        <Icon name={icons.upload}/>"Load a backup"
      </uploads.FileButton>
      <button on.click={download(spreadsheet.text_of(office.book), "run-tickets.csv")}>
        <Icon name={icons.download}/>"Download CSV"
      </button>
    </div>
  </header>
  <dl class="stats">
    <div>
      <dt>"Net barrels sold"</dt>
      <dd>{locale.number(ledger.total_sold(office.book), decimals: 2)}</dd>
    </div>
    <div><dt>"Loads accepted"</dt><dd>"{ledger.count(office.book, :accepted)}"</dd></div>
    <div><dt>"Loads rejected"</dt><dd>"{ledger.count(office.book, :rejected)}"</dd></div>
    <div><dt>"Seals that differed"</dt><dd>"{ledger.seal_breaks(office.book)}"</dd></div>
  </dl>
  <div class="card"><TicketTable/></div>
}

fn save_backup() {
  book = office.read_afresh() else return
  download(backup.text_of(book), "ticket-book-{calendar.today}.json")
}

fn download(text: Str, name: Str) {
  Files.download(File([text], if office.book.is_practice { "practice-{name}" } else { name }))
}

view StartOverMenu() {
  <menus.Menu class="ghost">
    view label() { "Start over" <Icon name={icons.chevron_down}/> }
    <menus.MenuItem on.click={office.start_over(Book())}>"With an empty book"</menus.MenuItem>
    <menus.MenuItem on.click={office.start_over(sample.book(calendar.today))}>
      "With the sample tickets"
    </menus.MenuItem>
  </menus.Menu>
}

view TicketTable() {
  var query = Query {}
  live statuses = Status.all.map(status => FilterOption { value: status.name, label: status.label })
  live columns = [
    // The search's field goes with this column, since it's the one that can't be hidden.
    data_table.column("number", "Ticket", also_shows: [seal_search.hidden_field]),
    data_table.column("day", "Date"),
    data_table.column("tank", "Tank", filter: true),
    data_table.column("status", "Status", options: @statuses, cell_class: "card-top"),
    data_table.column("seal_found", "Seal found"),
    data_table.column("seal_left", "Seal left on"),
    data_table.column("driver", "Driver", cell_class: "wide-only"),
    data_table.column("sediment", "Sediment"),
    data_table.column("net_barrels", "Net barrels"),
  ]
  live rows = ledger.rows(office.book)

  // Most searches have no such words, and the rows then stay as they are while each key is typed.
  live missed_words = seal_search.words_it_would_miss(@query.search_words())
  live searchable_rows = seal_search.rows_for(@missed_words, @rows)
  live listing = data_table.table(
    @searchable_rows,
    found => "{found.row.value.number}",
    @columns,
    @query,
    default_sort: "-number",
    on.query: @query = value,
  )

  <DataTable table={@listing} label="Tickets" empty="No tickets have been written yet.">
    view cell(found, field) {
      row = found.row.value
      match field {
        "number" => <a class="row-link" href="/tickets/{row.number}">"{row.number}"</a>
        "status" => <span class="badge {tone_of(row.status)}">{row.status.label}</span>
        "day" => "{locale.date(row.day)}"
        "sediment" => "{row.sediment}%"
        else => "{@listing.cell_text(found, field)}"
      }
    }
  </DataTable>
}

table tone_of(status: Status) -> Literal {
  :accepted => "success"
  :rejected => "danger"
  :void     => "muted"
}
