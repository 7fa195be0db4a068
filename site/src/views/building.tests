import test_tabs { css, open_tab }
import ../helpers { scrub_to, text }
import ../rules/clock { at }

with test_tabs

test "153 cars leave the roof empty" {
  tab = open_tab("/")
  expect text(tab, ".vacancy") == "Full | Full | Full | 7 free | Empty"
  expect tab.count(css(".space")) == 200 and tab.count(css(".space.taken")) == 153
}

test "208 cars fill every deck, and eight of them circle" {
  tab = open_tab("/")
  scrub_to(tab, at(19, 40))
  expect tab.count(css(".space.taken")) == 200
  expect text(tab, ".gates li") == "Entry OK | Exit OK | 8 circling"
}

test "a barrier is drawn raised for just as long as it is" {
  tab = open_tab("/")
  scrub_to(tab, at(6, 45))
  expect text(tab, ".gates li") == "Entry OK | Exit left up | 0 circling"
  scrub_to(tab, at(8, 30))
  expect text(tab, ".gates li") == "Entry OK | Exit OK | 0 circling"
}
