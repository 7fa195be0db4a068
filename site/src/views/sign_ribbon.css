svg { display: block; width: 100%; height: 14px; border-radius: 2px; }
rect { fill: currentColor; shape-rendering: crispEdges; }

/* A minute can be narrower than a pixel, and a wrong one still has to show. */
rect:is(.band-wrongly_full, .band-wrongly_open) { stroke: currentColor; vector-effect: non-scaling-stroke; }

.band-rightly_open { color: var(--accent); }
.band-rightly_full { color: var(--muted-foreground); }
.band-wrongly_full { color: var(--high); }
.band-wrongly_open { color: var(--low); }

.legend { margin-top: 8px; }
.legend i { border-top-width: 10px; }
