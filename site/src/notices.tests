// A notice of something unreadable says what's really shown.
import test_tabs { BrowserTab, open_blank_tab }
import ./helpers { text }

with test_tabs

// The tab shows a default, her own saved value, or a change of hers that storage had no room for.
type History = undamaged | damaged_before_opening | default_damaged | own_damaged | change_unsaved

table Part | own: Str                           | default_words: Str            | selector: Str {
  plan     | `{"closes_at":190,"counts":[540]}` | "current practice is shown"   | ".plans dd:last-child"
  baseline | `{"closes_at":180,"counts":[540]}` | "current practice is shown"   | ".plans dd:nth-of-type(1)"
  busy     | `{"times":[60]}`                   | "every time is shown as free" | ".times label:has(:checked)"
}

fn Part.change(self, tab: BrowserTab) {
  match self {
    :plan => tab.click("Barrier timers")
    :baseline => {
      tab.click("Make your plan the baseline")
      tab.click("Replace it")
    }
    :busy => tab.click("Busy at 09:00")
  }
}

fn sentence_about(tab: BrowserTab, part: Part) -> Text {
  text(tab, "#unreadable").split('.').list().first_where(it => it.contains(part.name)) else ""
}

test "each part's notice says what's shown for it, whatever has happened to it and the others" {
  set_time_limit(120s)
  (first, second) = (each(History.all), each(History.all))
  histories = [first, second, History.all[(Int(first) + Int(second)) % History.all.size]]
  tab = open_blank_tab()
  for part in Part.all {
    if histories[Int(part)] == :damaged_before_opening { tab.store(:local, part.name, "?") }
  }

  tab.visit("/")
  defaults = Part.all.map(part => text(tab, part.selector))
  for part in Part.all {
    if histories[Int(part)] is :own_damaged | :change_unsaved {
      tab.store(:local, part.name, part.own)
    }
  }

  last_good = Part.all.map(part => text(tab, part.selector))
  for part in Part.all {
    if histories[Int(part)] != :undamaged { tab.store(:local, part.name, "?") }
  }

  tab.set_storage_full(true)
  for part in Part.all {
    if histories[Int(part)] == :change_unsaved { part.change(tab) }
  }

  for i, part in Part.all {
    (shown, said) = (text(tab, part.selector), sentence_about(tab, part))
    expect (shown == last_good[i]) or histories[i] == :change_unsaved
    if histories[i] == :undamaged {
      expect said == ""
    } else {
      expect said.contains(part.default_words) == (shown == defaults[i])
      expect said.contains("last good") == (shown != defaults[i] and shown == last_good[i])
      expect said.contains("unsaved") == (shown != defaults[i] and shown != last_good[i])
    }
  }
}
