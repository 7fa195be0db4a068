// The columns of drivers misled, on each day and in the week, which the week's tables share.
import extra/data_table { Column }
import ../rules/scenarios { Scenario }
import ../rules/week { ByDay }
import ../state/replays
import ../state/settings

pub fn columns() -> List<Column> {
  Scenario.all.map(scenario => column(scenario.name, scenario.weekday)) + [column("week", "Week")]
}

fn column(field: Str, label: Str) -> Column {
  data_table.column(field, label, numeric: true, has_data: false)
}

pub view Misled(misled: ByDay<Int>, field: Str) {
  live drivers = figure(misled, field)

  if @drivers > figure(replays.baseline_misled, field) {
    <span class="worse">
      "{@drivers} "
      <small>"worse" <span class="sr-only">" than the baseline"</span></small>
    </span>
  } else {
    "{@drivers}"
  }
}

fn figure(misled: ByDay<Int>, field: Str) -> Int {
  scenario = Scenario.from_name(field) else return settings.her_week.total(misled)
  misled.on(scenario)
}
