import fields
import extra/data_table
import widgets/dialog
import ../rules/clock { Minute, last_minute, time_text }
import ../rules/measures { Measure }
import ../state/playback
import ../state/replays
import ../state/settings

data Row { measure: Measure, baseline: Int, yours: Int, change: Int }
Row is fields.Fields

pub view Comparison() {
  var is_whole_day = true

  live end: Minute = if @is_whole_day { last_minute } else { playback.minute }
  live rows = Measure.all.map(measure => {
    baseline = measure.up_to(replays.baseline, @end)
    yours = measure.up_to(replays.yours, @end)
    Row { measure, baseline, yours, change: yours - baseline }
  })

  live columns = [
    data_table.column("measure", "Measure", sortable: false, cell_class: "wrap"),
    data_table.column("baseline", "Baseline", sortable: false),
    data_table.column("yours", "Your plan", sortable: false),
    data_table.column("change", "Change", sortable: false),
  ]
  live table = data_table.table(@rows, row => row.measure.name, @columns)

  <section class="card panel comparison" aria-labelledby="comparison-title">
    <header>
      <h2 id="comparison-title">"Same arrivals, two plans"</h2>
      <div class="segmented" role="group" aria-label="Period to compare">
        <button aria-pressed={@is_whole_day} on.click={@is_whole_day = true}>"Whole day"</button>
        <button aria-pressed={not @is_whole_day} on.click={@is_whole_day = false}>
          "Up to {time_text(playback.minute)}"
        </button>
      </div>
    </header>
    <Plans/>
    <data_table.Table table={@table} label="Comparison" cards={false}>
      view cell(row, field) {
        match field {
          "measure" => "{row.measure.title}"
          "change" => <Change row={row}/>
          else => "{@table.cell_text(row, field)}"
        }
      }
    </data_table.Table>
    <small class="muted">
      "A minute counts if the sign is wrong at its end. Part minutes count too, if a driver was "
      "misled in them."
    </small>
    <button
      disabled={settings.plan.is_same_as(settings.baseline) and settings.baseline_stand_in is none}
      on.click={replace_baseline()}
    >
      "Make your plan the baseline"
    </button>
  </section>
}

action replace_baseline() {
  skip if running

  // If another tab replaces the baseline during the question, she's asked about that one.
  loop {
    (lost, chosen) = (settings.newest_baseline(), settings.plan)
    detail =
      "This baseline will be lost: {lost.summary()}. The new one will be: {chosen.summary()}."
    is_agreed = await dialog.confirm("Replace the baseline?", detail: detail, accept: "Replace it")
    if not is_agreed { return }
    if settings.newest_baseline().is_same_as(lost) {
      settings.set_baseline(chosen)
      return
    }
  }
}

view Plans() {
  <dl class="plans">
    <dt>"Baseline"</dt>
    <dd>{settings.baseline.summary()}</dd>
    <dt>"Your plan"</dt>
    <dd>{settings.plan.summary()}</dd>
  </dl>
}

view Change(row: Row) {
  if row.change < 0 {
    <b class.success={row.measure.is_harm}>"−{-row.change}"</b>
  } else if row.change > 0 {
    <b class.danger={row.measure.is_harm}>"+{row.change}"</b>
  } else {
    <span class="muted">"same"</span>
  }
}
