.threshold, .timers { display: grid; }
.sign-slider { width: 100%; }
.counts { display: grid; grid-template-columns: 1fr 1fr; gap: 6px 8px; margin-top: -4px; }
.count { display: flex; gap: 2px; }
.count select { flex: 1; min-width: 0; }

#outcome {
  display: flex;
  align-items: center;
  justify-content: space-between;
  gap: 24px;
  margin-top: auto;
  padding-top: 10px;
  border-top: 1px solid var(--border);
}

dl { display: flex; flex: none; gap: 20px; margin: 0; text-align: right; }
dl div { display: block; }
dt { font-size: 12px; }
dd { margin: 0; font-size: 26px; font-weight: 700; line-height: 1.1; }

#busy-warning { padding: 6px 10px; font-size: 12px; }
.to-week { align-self: start; margin-top: -6px; font-size: 13px; }
