// The cooperative's minute book: each year's budget, its vote and what came of it.
import fields
import extra/data_table { column }
import ./rules/vote { count_yes, poll }
import ./rules/year { Year }
import ./session

data Minute {
  year: Int,
  votes: Int,
  fences: Int,
  fodder: Int,
  presses: Int,
  dividend: Int,
  sharing: Text,
  pledges: Int,
  rain: Text,
  income: Int,
}

Minute is fields.Fields

fn Minute.new(year: Year) -> Minute {
  Minute {
    year: year.start.year,
    votes: count_yes(poll(year.start, year.plan)),
    fences: year.plan.fences,
    fodder: year.plan.fodder,
    presses: year.plan.presses,
    dividend: year.plan.dividend,
    sharing: year.plan.sharing.label,
    pledges: year.paid(),
    rain: year.rain.label,
    income: year.harvest.income(),
  }
}

pub view Chronicle() {
  live minutes = session.played.years.map(year => Minute(year))
  live columns = [
    column("year", "Year"),
    column("votes", "Votes for"),
    column("fences", "Fences"),
    column("fodder", "Fodder"),
    column("presses", "Presses"),
    column("dividend", "Dividend"),
    column("sharing", "Shared"),
    column("pledges", "Pledges"),
    column("rain", "Rain"),
    column("income", "Income"),
  ]
  live table =
    data_table.table(@minutes, minute => "{minute.year}", @columns, default_sort: "-year")

  <data_table.Table
    class="chronicle"
    table={@table}
    label="Chronicle"
    empty="No budget has been adopted yet."
    cards={false}
  >
    view cell(minute, field) {
      text = @table.cell_text(minute, field)
      if text.to_int() is some(amount) { "{amount.with_commas()}" } else { "{text}" }
    }
  </data_table.Table>
  <data_table.Footer table={@table}/>
}
