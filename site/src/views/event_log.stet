import extra/data_table
import ../rules/clock { time_text }
import ../rules/log_lines { Topic }
import ../state/playback
import ../state/replays

pub view EventLog() {
  var topic = Topic.everything
  var query = data_table.Query { page_size: 10 }

  live typed = @query.search
  live on_topic = log_lines.lines(replays.day, replays.yours.log, @topic)
  live whole_day = log_lines.with_plate(@on_topic, @typed)
  live found = @query.page_of(log_lines.up_to(@whole_day, playback.minute))
  live columns = [
    data_table.column("time", "Time", sortable: false, width: 60),
    data_table.column("plate", "Plate", sortable: false, width: 92),
    data_table.column("words", "Event", sortable: false, cell_class: "wrap"),
    data_table.column("counter", "Counted", sortable: false, width: 80),
    data_table.column("inside", "Inside", sortable: false, width: 68),
  ]

  // The table's own search can't ignore hyphens. Given a page and a total, it leaves searching to
  // us.
  live table = data_table.table(
    @found.rows,
    line => "{line.number}",
    @columns,
    @query,
    server_total: @found.total,
    on.query: @query = value,
  )

  task return_to_newest {
    restart on playback.minute, @topic

    @query.page = 1
  }

  <section class="card panel event-log" aria-labelledby="log-title">
    <header>
      <h2 id="log-title">
        "Event log "
        <small class="muted">
          "{(@table.total else 0).with_noun("event", "events")} up to {time_text(playback.minute)}"
        </small>
      </h2>
    </header>
    <div class="row">
      <div class="segmented" role="group" aria-label="Events to show">
        for topic in Topic.all {
          <button aria-pressed={topic == @topic} on.click={@topic = topic}>{topic.title}</button>
        }
      </div>
      <data_table.Search table={@table} label="Find a plate"/>
    </div>
    <data_table.Table
      table={@table}
      label="Events"
      empty={@topic.when_empty}
      cards={false}
      class="events"
    >
      view cell(line, field) {
        match field {
          "time" => <button
            class="link"
            aria-label="Go to {line.time}"
            on.click={playback.go_to(line.minute)}
          >
            {line.time}
          </button>
          "words" => <span class="tone-{line.tone.name}">{line.words}</span>
          else => "{@table.cell_text(line, field)}"
        }
      }
    </data_table.Table>
    <data_table.Footer table={@table}/>
  </section>
}

// The log is a scroll away from the sign, so its newest line is repeated there.
pub view LatestEvent() {
  <p id="latest">
    if replays.yours.log.last_where(entry => entry.minute <= playback.minute) is some(entry) {
      <span class="muted">"{time_text(entry.minute)} "</span>
      if entry.event.car() is some(car) {
        <span class="muted">"{replays.day.visits[car].plate} "</span>
      }
      <span class="tone-{log_lines.tone(entry.event).name}">{log_lines.describe(entry)}</span>
    } else {
      <span class="muted">"The garage has just opened."</span>
    }
  </p>
}
