/* The word goes first, so that the figure stays in line with the rest of its column. */
.worse { position: relative; display: inline-flex; flex-direction: row-reverse; align-items: baseline; gap: 4px; color: var(--destructive); font-weight: 600; }
.worse small { color: inherit; font-size: 11px; }

@media (width < 700px) {
  .worse { flex-direction: column; align-items: end; gap: 0; line-height: 1.15; vertical-align: middle; }
}
