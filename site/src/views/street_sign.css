.street-sign {
  display: flex;
  align-items: center;
  gap: 10px;
  padding: 12px;
  border-radius: 8px;
  background: #14467f;
  color: white;
  outline: 1.5px solid white;
  outline-offset: -5px;
}

.parking {
  padding: 0 10px;
  border-radius: 4px;
  background: white;
  color: #14467f;
  font: 700 34px/46px var(--font-sans);
}

.name { font-size: 17px; font-weight: 700; line-height: 1.15; white-space: nowrap; }
.name small { display: block; color: inherit; font-weight: 400; }

.lamps {
  position: relative;
  flex: 0 0 132px;
  margin-left: auto;
  border-radius: 4px;
  background: #0b0d10;
  color: #62ff9c;
  font: 700 46px/58px ui-monospace, "DejaVu Sans Mono", monospace;
  text-align: center;
  text-shadow: 0 0 10px currentColor;
}

.lamps.full { color: #ff6250; }

/* A dark mesh breaks the letters up into lamps. */
.lamps::after {
  content: "";
  position: absolute;
  inset: 0;
  border-radius: inherit;
  background:
    repeating-linear-gradient(#0b0d10b0 0 1px, transparent 1px 3px),
    repeating-linear-gradient(90deg, #0b0d10b0 0 1px, transparent 1px 3px);
}

/* It has room for two lines, so that nothing below it jumps during a replay. */
.truth {
  display: grid;
  align-items: center;
  min-height: 3.3em;
  padding: 0 12px;
  border-radius: 4px;
  background: var(--secondary);
  font-weight: 600;
  line-height: 1.3;
}

.truth-wrongly_full { background: var(--high-soft); color: var(--high-text); }
.truth-wrongly_open { background: var(--low-soft); color: var(--low-text); }
