#chart {
  position: relative;
  container-type: inline-size;
  height: 100%;
  min-height: 280px;
  color: var(--muted-foreground);
  font-size: 11px;
  line-height: 1.3;
  cursor: col-resize;
  touch-action: pan-y;
  user-select: none;
}

#chart > * { position: absolute; pointer-events: none; }

svg { inset: 0; width: 100%; height: 100%; }
polygon { fill: currentColor; opacity: 0.38; }
polyline, line { fill: none; stroke: currentColor; vector-effect: non-scaling-stroke; }
polyline { stroke-width: 2; stroke-linejoin: round; }

.inside, .dot { color: var(--foreground); }
.counted { color: var(--counted); }
.high { color: var(--high); }
.low { color: var(--low); }
.closing { color: var(--destructive); stroke-dasharray: 5 4; }

.gridline { inset-inline: 0; border-bottom: 1px solid var(--border); }
.gridline span { position: absolute; right: calc(100% + 6px); translate: 0 -50%; }

.raised {
  inset-block: 32px 0;
  background: repeating-linear-gradient(135deg, var(--hatch, var(--accent)) 0 2px, transparent 2px 6px);
  border-top: 2px solid var(--muted-foreground);
}

/* Ten minutes are three pixels on a phone, which is too few for so pale a hatch. */
.timed { --hatch: color-mix(in srgb, var(--muted-foreground) 45%, transparent); }

.fault { top: 0; translate: -50%; text-align: center; white-space: nowrap; }
.fault b { display: block; color: var(--foreground); font-weight: 600; }
.level { left: 4px; margin-bottom: 1px; padding-inline: 2px; background: var(--card); }

.count-mark {
  inset-block: 32px calc(var(--row) * 15px);
  left: calc(var(--percent) * 1%);
  border-left: 1px dashed;
  color: var(--gain);
  font-weight: 600;
}

/* It's centered on the foot of its line, as far as the chart's edges allow. */
.count-label {
  position: absolute;
  z-index: 1;
  bottom: 0;
  background: var(--card);
  translate: clamp(var(--percent) * -1cqw, -50%, (100 - var(--percent)) * 1cqw - 100% - 1px);
}

.future {
  inset-block: 32px 0;
  right: -1px;
  border-left: 1px solid var(--foreground);
  background: color-mix(in srgb, var(--card) 55%, transparent);
}

.dot {
  width: 11px;
  height: 11px;
  border: 2px solid var(--card);
  border-radius: 50%;
  background: currentColor;
  translate: -50% 50%;
}

.legend :is(.high, .low) { border-top-width: 10px; opacity: 0.5; }
.legend .closing { border-top: 1px dashed; }
