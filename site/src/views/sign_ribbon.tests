import test_tabs { BrowserTab, css, open_tab }
import ../helpers { store_plan }
import ../rules/clock { at }
import ../rules/model
import ../rules/plan { Plan }
import ../rules/scenarios { Scenario }

with test_tabs

// The band that's on top at the whole pixel nearest to this minute.
fn drawn_at(tab: BrowserTab, minute: Int) -> Text? {
  ribbon = css("#your-sign")
  minutes_a_pixel = 960.0 / tab.bounding_box(ribbon).width
  pixel = ((F64(minute) + 0.5) / minutes_a_pixel).round()
  tab.point_at(ribbon, (pixel + 0.01) * minutes_a_pixel, 0.5)
  tab.attribute(css("#your-sign rect:hover"), "class")
}

test "every misled driver's minute shows on a phone, where it's narrower than a pixel" {
  set_time_limit(120s)
  (scenario, plan) = each(
    (Scenario.friday, Plan(210, [at(16, 30), at(19, 30)])),
    (Scenario.saturday, Plan(200, [at(7, 30)])),
  )
  tab = open_tab("/")
  tab.resize(390, 800)
  tab.click(scenario.title)
  store_plan(tab, plan)
  expect drawn_at(tab, at(7, 0)) == "band-rightly_open"
  for entry in model.run(scenario.day(), plan).log {
    if entry.event.is_wrong_refusal() { expect drawn_at(tab, entry.minute) == "band-wrongly_full" }
    if entry.event.is_wrong_admission() {
      expect drawn_at(tab, entry.minute) == "band-wrongly_open"
    }
  }
}
