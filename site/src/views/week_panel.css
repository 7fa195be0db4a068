.stack { --gap: 6px; min-width: 0; }
.day-counts { display: grid; grid-template-columns: repeat(3, minmax(0, 110px)); gap: 12px; }
.day-counts input { width: 100%; }

/* A press elsewhere can enter a number, so the refusal mustn't move what's under that press. */
#week-refusal { min-height: 2lh; color: var(--destructive); font-size: 12px; }
