.gains { position: relative; height: 60px; }
.zero { position: absolute; inset-inline: 0; border-bottom: 1px solid var(--input); }

.gain {
  position: absolute;
  display: flex;
  flex-direction: column;
  align-items: center;
  justify-content: end;
  gap: 0;
  width: 3.125%;
  height: 100%;
  color: var(--gain);
  font-size: 11px;
  line-height: 15px;
  translate: -50%;
}

.gain:hover { background: var(--secondary); }
.gain i { width: 80%; border-radius: 2px 2px 0 0; background: currentColor; opacity: 0.35; }
.gain.best { font-weight: 700; }
.gain:is(.best, :hover) i { opacity: 1; }
.gain.harmful { color: var(--destructive); }

#suggestion { display: flex; align-items: center; gap: 12px; min-height: 30px; margin-top: 6px; font-size: 13px; }
#suggestion button { flex: none; }

/* It has room for its longest wording, so that nothing below moves when a pin loses the focus. */
@media (width < 1250px) {
  #suggestion { min-height: 2lh; }
}

@media (width < 700px) {
  .gain:not(.best) span { display: none; }
  #suggestion { min-height: 3lh; }
}
