.halves { display: grid; grid-template-columns: repeat(2, minmax(0, 1fr)); gap: 16px 32px; }
.stack { --gap: 6px; min-width: 0; }
.day-counts { display: grid; grid-template-columns: repeat(3, minmax(0, 110px)); gap: 12px; }
.day-counts input { width: 100%; }

/* A press elsewhere can enter a number, so the refusal mustn't move what's under that press. */
#week-refusal { min-height: 2lh; color: var(--destructive); font-size: 12px; }

@media (width < 1080px) {
  .halves { grid-template-columns: minmax(0, 1fr); }
}

/* There's always room for "worse" under a figure, so that the row keeps its height. */
@media (width < 700px) {
  .week :global(#week-totals td) { height: 42px; vertical-align: middle; }
}
