import fields
import extra/data_table
import ../state/settings
import ./week_figures { Misled }

pub view WeekPanel() {
  <section id="week" class="card panel week" aria-labelledby="week-title" tabindex="-1">
    <header><h2 id="week-title">"Your week"</h2></header>
    <WeekTotals/>
  </section>
}

data Row { title: Text, is_baseline: Bool }
Row is fields.Fields

const rows: List<Row> = [
  Row { title: "Baseline", is_baseline: true },
  Row { title: "Your plan", is_baseline: false },
]

view WeekTotals() {
  live columns = [data_table.column("title", "Plan", sortable: false)] + week_figures.columns()
  live table = data_table.table(rows, row => row.title, @columns)

  <h3>"Drivers misled"</h3>
  <data_table.Table
    id="week-totals"
    table={@table}
    label="Drivers misled in the week"
    cards={false}
  >
    view cell(row, field) {
      if field == "title" {
        {row.title}
      } else {
        <Misled
          misled={if row.is_baseline { settings.baseline_misled } else { settings.misled }}
          field={field}
        />
      }
    }
  </data_table.Table>
  <small class="muted">"“Worse” means that more are misled than under the baseline."</small>
}
