// The cooperative's minute book: each year's budget, its vote and what came of it.
import fields
import extra/data_table { column }
import ./rules/vote { count_yes, poll }
import ./rules/year { Year }
import ./session

data Minute {
  year: Int,
  votes: Int,
  fences: Int,
  fodder: Int,
  presses: Int,
  dividend: Int,
  sharing: Text,
  rain: Text,
  income: Int,
}

Minute is fields.Fields

fn Minute.new(year: Year) -> Minute {
  Minute {
    year: year.start.year,
    votes: count_yes(poll(year.start, year.plan)),
    fences: year.plan.fences,
    fodder: year.plan.fodder,
    presses: year.plan.presses,
    dividend: year.plan.dividend,
    sharing: year.plan.sharing.label,
    rain: year.rain.label,
    income: year.harvest.income(),
  }
}

pub view Chronicle() {
  live minutes = session.played.years.map(year => Minute(year))
  live columns = [
    column("year", "Year", width: 68),
    column("votes", "Votes for", width: 92),
    column("fences", "Fences", width: 80),
    column("fodder", "Fodder", width: 80),
    column("presses", "Presses", width: 86),
    column("dividend", "Dividend", width: 92),
    column("sharing", "Shared", width: 92),
    column("rain", "Rain", width: 96),
    column("income", "Income", width: 80),
  ]
  live table = data_table.table(
    @minutes,
    minute => "{minute.year}",
    @columns,
    default_sort: "-year",
    is_paged: false,
  )

  <data_table.Table
    class="chronicle"
    table={@table}
    label="Chronicle"
    empty="No budget has been adopted yet."
    cards={false}
    style.max-height="36rem"
  >
    view cell(minute, field) {
      text = @table.cell_text(minute, field)
      if text.to_int() is some(amount) { "{amount.with_commas()}" } else { "{text}" }
    }
  </data_table.Table>
}
