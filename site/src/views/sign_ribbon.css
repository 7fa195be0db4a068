svg { display: block; width: 100%; height: 14px; border-radius: 2px; }
rect { fill: currentColor; shape-rendering: crispEdges; }

.spell-rightly_open { color: var(--accent); }
.spell-rightly_full { color: var(--muted-foreground); }
.spell-wrongly_full { color: var(--high); }
.spell-wrongly_open { color: var(--low); }

.legend { margin-top: 8px; }
.legend i { border-top-width: 10px; }
