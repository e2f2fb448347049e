// The tables in full, so that any figure on a ticket can be looked up.
import fields
import extra/data_table
import widgets/tabs
import ../parts/frame { Frame }
import ../rules/depth { Depth, Feet, Fraction, Inches }
import ../rules/tanks { Tank }
import ../rules/temperatures { Degrees, Factor, coldest, hottest }

data InchRow { feet: Feet, inches: Inches }
pub InchRow is fields.Fields

data DegreeRow { degrees: Degrees, factor: Factor }
pub DegreeRow is fields.Fields

pub view TablesScreen(edit tank: Tank = :north, edit foot: Int = 0) at "/tables" in Frame {
  live shown_foot = @foot.clamp(0, @tank.height_feet)

  <title>"Tables"</title>
  <header>
    <hgroup>
      <h1>"Tables"</h1>
      <p>"Every ticket is worked out from these. They're made up, and aren't for a real sale."</p>
    </hgroup>
  </header>
  <div class="tables">
    <div class="card stack">
      <tabs.Tabs
        id="tanks"
        aria-label="Tank"
        items={Tank.all}
        selected={@tank}
        on.select={@tank = value}
      >
        view label(choice) { {choice.title()} }
      </tabs.Tabs>
      <tabs.Panel id="tanks" class="stack">
        <p>"Table {@tank.number} gives the barrels in a {@tank.build} tank. {@tank.quirk}"</p>
        <div class="feet" role="group" aria-label="Feet of depth">
          for choice in 0..=@tank.height_feet {
            <button aria-pressed={choice == @shown_foot} on.click={@foot = choice}>
              "{choice} ft"
            </button>
          }
        </div>
        <TankTable tank={@tank} feet={@shown_foot}/>
      </tabs.Panel>
    </div>
    <div class="card stack">
      <h2>"Correction to 60 °F"</h2>
      <p>
        "Oil swells as it warms, so each volume is multiplied by the factor for its temperature."
      </p>
      <TemperatureTable/>
    </div>
  </div>
}

view TankTable(tank: Tank, feet: Feet) {
  live rows = List
    .filled_by(12, inches => InchRow { feet, inches })
    .filter(row => tank.has_entry_for(Depth(feet, row.inches)))
  live columns =
    [data_table.column("inches", "Depth", sortable: false)] + Fraction.all.map(fraction_column)
  live listing = data_table.table(@rows, row => "{row.inches}", @columns)

  <data_table.Table table={@listing} label="Barrels at each depth" cards={false} class="barrels">
    view cell(row, field) {
      if Fraction.from_name(field) is some(fraction) {
        level = Depth(row.feet, row.inches, fraction: fraction)
        if tank.has_entry_for(level) { "{tank.barrels_at(level)}" }
      } else {
        <b>"{Depth(row.feet, row.inches)}"</b>
      }
    }
  </data_table.Table>
}

fn fraction_column(fraction: Fraction) -> data_table.Column {
  label = if fraction == :zero { "Even" } else { "+{fraction.mark} in" }
  data_table.column(fraction.name, label, numeric: true, has_data: false)
}

view TemperatureTable() {
  live rows = List.filled_by(hottest - coldest + 1, step => degree_row(coldest + step))
  live columns = [
    data_table.column("degrees", "°F", sortable: false),
    data_table.column("factor", "Factor", sortable: false, searchable: false),
  ]
  live listing = data_table.table(@rows, row => "{row.degrees}", @columns, is_paged: false)

  <data_table.Search table={@listing} label="Find a temperature"/>
  <data_table.Table
    table={@listing}
    label="Correction factors"
    cards={false}
    class="factors"
    style.max-height="34rem"
  />
}

fn degree_row(degrees: Degrees) -> DegreeRow {
  DegreeRow { degrees, factor: temperatures.factor_at(degrees) }
}
