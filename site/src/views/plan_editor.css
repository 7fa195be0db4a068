.threshold { display: grid; }
.threshold input { width: 100%; }
.counts { display: grid; grid-template-columns: 1fr 1fr; gap: 6px 8px; margin-top: -4px; }
.count { display: flex; gap: 2px; }
.count select { flex: 1; min-width: 0; }
