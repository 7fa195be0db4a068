// Names each saved setting that couldn't be read, and says what's really shown in its place.
import ../state/saved_setting { StandIn }
import ../state/settings

table Subject | title: Str {
  plan        | "plan"
  baseline    | "baseline"
  both_plans  | "plan and baseline"
  week        | "week"
  busy_times  | "busy times"
}

pub view UnreadableNotice() {
  live sentences = stand_ins().filter_map(((subject, stand_in)) => sentence(subject, try stand_in))

  if not @sentences.is_empty() {
    <p id="unreadable" class="alert warning" role="alert">{@sentences.join(" ")}</p>
  }
}

// The plan and the baseline share a sentence if the same is true of both.
fn stand_ins() -> List<(Subject, StandIn?)> {
  (plan, baseline) = (settings.plan_stand_in, settings.baseline_stand_in)
  plans: List<(Subject, StandIn?)> = if plan == baseline {
    [(:both_plans, plan)]
  } else {
    [(:plan, plan), (:baseline, baseline)]
  }

  plans + [(:week, settings.week_stand_in), (:busy_times, settings.busy_stand_in)]
}

fn sentence(subject: Subject, stand_in: StandIn) -> Text {
  "Your saved {subject.title} couldn’t be read, so {what_is_shown(subject, stand_in)} instead."
}

table what_is_shown(subject: Subject, stand_in: StandIn) -> Text {
  :week                      | _          => "{settings.her_week.summary()} are shown"
  :busy_times                | :starting  => "every time is shown as free"
  _                          | :starting  => "current practice is shown"
  :plan or :baseline         | :last_good => "the last good one is shown"
  :plan or :baseline         | :unsaved   => "your unsaved one is shown"
  :both_plans or :busy_times | :last_good => "the last good ones are shown"
  :both_plans or :busy_times | :unsaved   => "your unsaved ones are shown"
}
