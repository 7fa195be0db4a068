.track { display: grid; grid-template-columns: 104px minmax(0, 1fr); padding-right: 14px; }
.track.tall { flex: 1; }
.track-label { padding-right: 8px; font-size: 12px; font-weight: 600; line-height: 14px; }
.track-label small { display: block; color: var(--muted-foreground); font-size: 11px; font-weight: 400; }

/* It overhangs by half a thumb, so that the thumb's center lines up with the chart. */
.scrubber { display: block; width: calc(100% + 16px); max-width: none; height: 16px; min-height: 0; margin: 0 -8px; }

.hours { position: relative; height: 18px; color: var(--muted-foreground); font-size: 11px; }
.hours span { position: absolute; top: 3px; translate: -50%; }

@media (width < 1250px) {
  .hours span:nth-of-type(even) { display: none; }
}

@media (width < 700px) {
  .track { grid-template-columns: minmax(0, 1fr); gap: 4px; padding: 0 6px 0 18px; }
  .track-label small { display: inline; }
  .hours span:not(:nth-of-type(4n + 1)) { display: none; }
}
