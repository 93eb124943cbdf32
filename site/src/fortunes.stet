// Every family's fortune, side by side.
import fields
import extra/data_table { column }
import ./chart { Scale }
import ./family_dialog
import ./rules/family { Family }
import ./rules/household { goat_price }
import ./rules/legacy { gain_in_fortune }
import ./session
import ./words { number, signed }

data Row { family: Family, surname: Text, goats: Int, savings: Int, fortune: Int, gain: Int }
Row is fields.Fields

pub view Fortunes() {
  live rows = session.now.households.map(home => Row {
    family: home.family,
    surname: home.family.surname,
    goats: home.goats,
    savings: home.savings,
    fortune: home.fortune(),
    gain: gain_in_fortune(home),
  })

  live columns = [
    column("surname", "Family"),
    column("course", "Fortune over the years", has_data: false),
    column("goats", "Goats"),
    column("savings", "Savings"),
    column("fortune", "Fortune"),
    column("gain", "Since you came"),
  ]
  live table = data_table.table(@rows, row => row.surname, @columns)
  live courses = Family.all.map(
    family => session.history.map(village => village.households[Int(family)].fortune())
  )
  live scale = Scale(@courses.flat_map(course => course))

  <data_table.Table class="fortunes" table={@table} label="Fortunes">
    view cell(row, field) {
      match field {
        "surname" => <button class="link" on.click={family_dialog.open(row.family)}>
          {row.surname}
        </button>
        "course" => <Sparkline values={@courses[Int(row.family)]} scale={@scale}/>
        "goats" => "{row.goats}"
        "savings" => "{number(row.savings)}"
        "fortune" => "{number(row.fortune)}"
        else => <strong class.success={row.gain > 0} class.danger={row.gain < 0}>
          {signed(row.gain)}
        </strong>
      }
    }
  </data_table.Table>
  <p class="note">
    "A fortune is a family's savings in dirhams, and {goat_price} for each goat. "
    "The lines share one scale, and the shading is the gain or loss since you came."
  </p>
}

view Sparkline(values: [Int], scale: Scale) {
  live heights = values.map(value => (33.0 - 32.0 * scale.fraction(value)).to_fixed(1))
  live points = List
    .filled_by(values.size, year => "{year * 240 / max(values.size - 1, 1)},{@heights[year]}")
    .join(" ")

  <svg
    class="sparkline"
    class.falling={values[values.size - 1] < values[0]}
    viewBox="0 0 240 34"
    aria-hidden="true"
  >
    <polygon points="{@points} 240,{@heights[0]}"/>
    <polyline points={@points}/>
  </svg>
}
