// A ribbon shows when the sign was right and when it was wrong, through a whole day.
import ../rules/clock { last_minute }
import ../rules/measures { Measure }
import ../rules/replay { Replay }

pub view SignRibbon(replay: Replay, ...svg) {
  live full = Measure.wrongly_full.up_to(replay, last_minute)
  live open = Measure.wrongly_open.up_to(replay, last_minute)

  // The wrong spells are drawn last, so that their outlines aren't covered.
  live spells = measures.spells(replay)
    .sorted_by(spell => (spell.truth == :wrongly_full, spell.truth == :wrongly_open))

  <svg
    viewBox="0 0 {last_minute} 1"
    preserveAspectRatio="none"
    role="img"
    aria-label="Minutes wrongly FULL: {@full}. Minutes wrongly open: {@open}."
    ...
  >
    for spell in @spells {
      <rect class="spell-{spell.truth.name}" x={spell.from} width={spell.minutes} height="1"/>
    }
  </svg>
}

pub view RibbonLegend() {
  <ul class="legend">
    <li><i class="spell-rightly_open"></i>"Open, spaces free"</li>
    <li><i class="spell-rightly_full"></i>"FULL, none free"</li>
    <li><i class="spell-wrongly_full"></i>"FULL with spaces free"</li>
    <li><i class="spell-wrongly_open"></i>"Open with none free"</li>
  </ul>
}
