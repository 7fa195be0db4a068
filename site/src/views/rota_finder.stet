import fields
import icons { Icon }
import extra/data_table
import ../rules/clock { time_text }
import ../rules/rotas { Finding, Rota }
import ../state/rota_search
import ../state/settings
import ./week_figures { Misled }

pub view RotaFinder() {
  live is_searching = rota_search.stage is :searching

  <div class="finder" tabindex="-1">
    <div class="row">
      <button
        class="primary"
        aria-disabled={@is_searching}
        on.click={if not @is_searching { rota_search.find() }}
      >
        "Find the best rotas"
      </button>
      <p id="search-status" role="status"><Status/></p>
    </div>
    if rota_search.stage is :found(findings) { <Findings findings={findings}/> }
  </div>
}

view Status() {
  match rota_search.stage {
    :idle => "Tries every rota at the free times, for your week, sign setting and timers."
    :searching => {
      <span class="spinner" aria-hidden="true"></span>" Searching…"
    }
    :found(_) => {
      "Drivers misled under the best rotas, with FULL at {settings.plan.closes_at}"
      "{settings.plan.timers_ending()}."
    }
    :outdated => <b class="danger">
      "Your plan was left alone, because another tab has changed the sign setting, the timers, "
      "the week or the busy times. Search again."
    </b>
    :failed => <b class="danger">
      "The search couldn’t be loaded. Reload the page, and try again."
    </b>
  }
}

data Row { counts: Int }
Row is fields.Fields

view Findings(findings: [Finding]) {
  live rows = List.filled_by(findings.size, i => Row { counts: i + 1 })
  live columns = [data_table.column("rota", "Rota", cell_class: "wrap", has_data: false)]
    + week_figures.columns()
    + [data_table.actions_column("Use", width: 140)]
  live table = data_table.table(@rows, row => "{row.counts}", @columns)

  <data_table.Table id="rotas" table={@table} label="Best rotas" cards={false} class="rotas">
    view row(index, row) {
      title = row.record.counts.with_noun("count", "counts")
      match findings[index] {
        :best(rota) => <data_table.TableRow table={@table} index={index} row={row}>
          view cell(_, field) {
            match field {
              "rota" => <span><b>"{title}: "</b>{times_text(rota)}</span>
              "actions" => <UseButton rota={rota}/>
              else => <Misled misled={rota.misled} field={field}/>
            }
          }
        </data_table.TableRow>
        :too_few_times => <NoRota
          title={title}
          columns={@columns.size}
          reason="there are too few free times"
        />
        :no_better(fewer) => <NoRota
          title={title}
          columns={@columns.size}
          reason={no_better_text(fewer)}
        />
      }
    }
  </data_table.Table>
}

view UseButton(rota: Rota) {
  // This takes the focus when the button goes.
  <span class="use" tabindex="-1">
    if settings.plan.is_same_as(rota.plan) {
      <b class="success"><Icon name={icons.check}/>"In use"</b>
    } else {
      <button class="small" on.click={rota_search.use(rota)}>
        "Use this rota" <span class="sr-only">" of {rota.plan.counts.size}"</span>
      </button>
    }
  </span>
}

view NoRota(title: Str, reason: Str, columns: Int) {
  <tr>
    <td class="no-rota" colspan={columns}>
      <span><b>"{title}: "</b>"No rota, as {reason}."</span>
    </td>
  </tr>
}

fn times_text(rota: Rota) -> Text { rota.plan.counts.map(time => time_text(time)).join(", ") }

fn no_better_text(fewer: Rota) -> Text {
  than = if fewer.plan.counts.is_empty() { "no count at all" } else { "fewer counts" }
  "it’s no better than {than} ({settings.her_week.total(fewer.misled)} misled in the week)"
}
