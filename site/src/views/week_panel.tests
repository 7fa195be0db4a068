import test_tabs { css, open_tab }
import ../helpers { baseline_week, your_week }

with test_tabs

test "the week starts as four Tuesdays, a Friday and a Saturday, whichever day is on show" {
  tab = open_tab("/")
  tab.click(each("Ordinary Tuesday", "Market Saturday"))
  expect baseline_week(tab) == "126 | 60 | 186 | 750" and your_week(tab) == "126 | 60 | 186 | 750"
}

test "the week follows a drag, and says which day does worse" {
  tab = open_tab("/")
  tab.point_at("Hand count 1", 13.0, 13.0)
  tab.pointer_down()
  tab.point_at(css("#pins"), tab.bounding_box(css("#pins")).width / 8.0, 13.0)
  expect your_week(tab) == "20 | 68 worse than the baseline | 114 | 262"
  expect baseline_week(tab) == "126 | 60 | 186 | 750"
  tab.press("escape")
  expect your_week(tab) == "126 | 60 | 186 | 750"
}

test "a day is worse or not by the baseline as it now stands" {
  tab = open_tab("/")
  tab.type("Time of hand count 1", "08:00")
  tab.click("Make your plan the baseline")
  tab.click("Replace it")
  expect baseline_week(tab) == "20 | 68 | 114 | 262" and your_week(tab) == "20 | 68 | 114 | 262"
  tab.type("Time of hand count 1", "15:00")
  expect your_week(tab).replace(" than the baseline", "")
    == "126 worse | 60 | 186 worse | 750 worse"
}
