import fields
import extra/data_table
import ../rules/scenarios { Scenario }
import ../rules/week { Week, most_days }
import ../state/replays
import ../state/settings
import ./busy_picker { BusyPicker }
import ./rota_finder { RotaFinder }
import ./week_figures { Misled }

pub view WeekPanel() {
  <section id="week" class="card panel week" aria-labelledby="week-title" tabindex="-1">
    <header><h2 id="week-title">"Your week"</h2></header>
    <div class="halves">
      <div class="stack"><DayCounts/><WeekTotals/></div>
      <BusyPicker/>
    </div>
    <RotaFinder/>
  </section>
}

data Refused { reason: Text, kept: Week }

view DayCounts() {
  var refused: Refused? = none

  fn enter(scenario: Scenario, typed: Str) {
    @refused = none
    settings.set_days_like(scenario, typed) catch refusal {
      @refused = Refused { reason: refusal.reason, kept: settings.her_week }
    }
  }

  task forget_refusal {
    restart on settings.her_week

    if @refused?.kept != settings.her_week { @refused = none }
  }

  <div role="group" class="stack" aria-labelledby="days-title">
    <h3 id="days-title">"Days a week that are like each"</h3>
    <div class="day-counts">
      for scenario in Scenario.all {
        <label>
          "{scenario.weekday}s"
          // On input, the first digit of a 12 would be taken before the 12 was refused.
          <input
            type="number"
            min="0"
            max={most_days}
            value="{settings.her_week.days_like(scenario)}"
            on.change={enter(scenario, value)}
          />
        </label>
      }
    </div>
    <p id="week-refusal" role="alert">
      if @refused is some(refused) { "{refused.reason} Yours stays at {refused.kept.summary()}." }
    </p>
  </div>
}

data Row { title: Text, is_baseline: Bool }
Row is fields.Fields

const rows: List<Row> = [
  Row { title: "Baseline", is_baseline: true },
  Row { title: "Your plan", is_baseline: false },
]

view WeekTotals() {
  live columns = [data_table.column("title", "Plan", sortable: false)] + week_figures.columns()
  live table = data_table.table(rows, row => row.title, @columns)

  <h3>"Drivers misled"</h3>
  <data_table.Table
    id="week-totals"
    table={@table}
    label="Drivers misled in the week"
    cards={false}
  >
    view cell(row, field) {
      if field == "title" {
        {row.title}
      } else {
        <Misled
          misled={if row.is_baseline { replays.baseline_misled } else { replays.your_misled }}
          field={field}
        />
      }
    }
  </data_table.Table>
  <small class="muted">"“Worse” means that more are misled than under the baseline."</small>
}
