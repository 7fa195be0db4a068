import test_tabs { becomes_true, open_tab, wait }
import ../helpers { scrub_to, text }
import ../rules/clock { at }

with test_tabs

test "Play runs the clock at the chosen speed, and Pause holds it" {
  tab = open_tab("/")
  tab.click("Slow")
  tab.click("Play")
  wait(2.6s)
  tab.click("Pause")
  expect text(tab, "#clock") == "13:30"
  wait(5s)
  expect text(tab, "#clock") == "13:30"
}

test "three seconds of a replay are an hour at Normal speed, and three hours at Fast" {
  (speed, earliest, latest) = each(("Normal", "06:55", "07:05"), ("Fast", "08:55", "09:05"))
  tab = open_tab("/")
  tab.click(speed)
  tab.click("Replay")
  wait(3s)
  expect earliest <= text(tab, "#clock") <= latest
}

test "the replay stops at closing, and Play then starts the day again" {
  tab = open_tab("/")
  scrub_to(tab, at(21, 50))
  tab.click("Play")
  wait(2s)
  expect text(tab, "#clock") == "22:00"
  tab.click("Slow")
  tab.click("Play")
  wait(1.1s)
  expect text(tab, "#clock") == "06:04"
}

test "pressing Replay twice doesn't run the clock twice as fast" {
  tab = open_tab("/")
  tab.click("Slow")
  tab.double_click("Replay")
  wait(2.6s)
  expect text(tab, "#clock") == "06:10"
}

test "scrubbing or changing the day pauses the replay" {
  tab = open_tab("/")
  tab.click("Play")
  scrub_to(tab, at(9, 0))
  wait(1s)
  expect text(tab, "#clock") == "09:00"
  tab.click("Play")
  tab.click("Concert Friday")
  wait(1s)
  expect text(tab, "#clock") == "19:45"
}

test "a moment reads the same whether it's played to, or scrubbed to from either side" {
  tab = open_tab("/")
  scrub_to(tab, at(14, 50))
  tab.click("Slow")
  tab.click("Play")
  expect becomes_true(10s, () => text(tab, "#clock") == "15:05")
  tab.click("Pause")
  played = tab.screen()
  for hour in [22, 6] {
    scrub_to(tab, at(hour, 0))
    expect tab.screen() != played
    scrub_to(tab, at(15, 5))
    expect tab.screen() == played
  }
}
