// A ribbon shows when the sign was right and when it was wrong, through a whole day.
import ../rules/clock { last_minute }
import ../rules/measures { Measure }
import ../rules/replay { Replay }

pub view SignRibbon(replay: Replay, ...svg) {
  live full = Measure.wrongly_full.up_to(replay, last_minute)
  live open = Measure.wrongly_open.up_to(replay, last_minute)

  // The wrong bands are drawn last, so that their outlines aren't covered.
  live bands = measures.bands(replay)
    .sorted_by(band => (band.truth == :wrongly_full, band.truth == :wrongly_open))

  <svg
    viewBox="0 0 {last_minute} 1"
    preserveAspectRatio="none"
    role="img"
    aria-label="Minutes wrongly FULL: {@full}. Minutes wrongly open: {@open}."
    ...
  >
    for band in @bands {
      <rect class="band-{band.truth.name}" x={band.from} width={band.minutes} height="1"/>
    }
  </svg>
}

pub view RibbonLegend() {
  <ul class="legend">
    <li><i class="band-rightly_open"></i>"Open, spaces free"</li>
    <li><i class="band-rightly_full"></i>"FULL, none free"</li>
    <li><i class="band-wrongly_full"></i>"FULL with spaces free"</li>
    <li><i class="band-wrongly_open"></i>"Open with none free"</li>
  </ul>
}
