#pins {
  --row-height: 28px;
  position: relative;
  height: calc(26px + var(--last-row) * var(--row-height));
  border-radius: 13px;
  background: var(--secondary);
  line-height: 26px;
  text-align: center;
  user-select: none;
}

.busy {
  position: absolute;
  inset-block: 0;
  width: 3.125%;
  background: repeating-linear-gradient(135deg, light-dark(#8a96a8, #697588) 0 2px, transparent 2px 5px);
  translate: -50%;
}

#pins small { position: relative; background: var(--secondary); }

.pin {
  position: absolute;
  top: calc(var(--row) * var(--row-height));
  display: grid;
  place-items: center;
  width: 26px;
  height: 26px;
  border-radius: 50%;
  background: var(--gain);
  color: var(--card);
  box-shadow: 0 0 0 2px var(--card);
  translate: -50%;
  cursor: grab;
  touch-action: none;
}

.pin:active { z-index: 1; cursor: grabbing; }
