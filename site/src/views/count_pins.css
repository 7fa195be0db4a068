#pins {
  position: relative;
  height: 26px;
  border-radius: 13px;
  background: var(--secondary);
  line-height: 26px;
  text-align: center;
  user-select: none;
}

.pin {
  position: absolute;
  display: grid;
  place-items: center;
  width: 26px;
  height: 26px;
  border-radius: 50%;
  background: var(--gain);
  color: var(--card);
  box-shadow: 0 0 0 2px var(--card);
  translate: -50%;
  cursor: grab;
  touch-action: none;
}

.pin:active { cursor: grabbing; }
