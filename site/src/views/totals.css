.totals { display: grid; grid-template-columns: repeat(4, minmax(0, 1fr)); gap: 12px; margin: 0; }
.card { display: grid; grid-row: span 3; grid-template-rows: subgrid; gap: 0; padding: 10px 14px; }

dt { color: var(--foreground); font-size: 13px; font-weight: 600; }
dd { margin: 0; color: var(--muted-foreground); font-size: 12px; }

.figure { color: var(--foreground); font-size: 30px; font-weight: 700; line-height: 1.2; }
.figure small { color: var(--muted-foreground); font-size: 13px; font-weight: 600; }

#counted .figure { color: var(--counted); }
#refused .figure { color: var(--high-text); }
#stranded .figure { color: var(--low-text); }

@media (width < 1340px) {
  dd:last-child { min-height: 2lh; }
}

@media (width < 700px) {
  .totals { grid-template-columns: repeat(2, minmax(0, 1fr)); }
  .figure { font-size: 26px; }
}
