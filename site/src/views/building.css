text { fill: var(--muted-foreground); font-size: 11px; }
.empty-deck { fill: var(--foreground); font-weight: 700; }

.walls { fill: var(--muted); stroke: var(--input); stroke-width: 2; }
.lamp { fill: none; stroke: var(--input); stroke-width: 1.5; }
.slab { fill: var(--input); }

.space { fill: var(--foreground); opacity: 0.07; }
.space.taken { opacity: 0.8; }

.gates {
  display: grid;
  grid-template-columns: 1.2fr 1.1fr 0.8fr;
  margin: -4px 0 0;
  padding: 0;
  color: var(--muted-foreground);
  font-size: 12px;
  line-height: 1;
}

.gates li { display: flex; align-items: end; gap: 5px; margin: 0; white-space: nowrap; }
.gates li:last-child { justify-content: end; }
.gates svg { overflow: visible; }

.arm {
  stroke: var(--destructive);
  stroke-width: 2.5;
  stroke-dasharray: 6 1.5;
  transform-origin: 4px 13px;
  transition: rotate 200ms;
}

.raised { color: var(--destructive); font-weight: 700; }
.raised .arm { rotate: -55deg; }
.circling { color: var(--low-text); font-weight: 700; }
