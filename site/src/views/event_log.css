h2 small { margin-left: 6px; font-weight: 400; }
.events { min-height: 366px; }

#latest {
  display: flex;
  align-items: center;
  gap: 8px;
  height: 36px;
  margin-bottom: -10px;
  border-top: 1px solid var(--border);
  font-size: 12px;
  line-height: 1.2;
}

.tone-high { color: var(--high-text); font-weight: 600; }
.tone-low { color: var(--low-text); font-weight: 600; }
.tone-barrier { color: var(--destructive); font-weight: 600; }
.tone-count { color: var(--gain); font-weight: 600; }

#latest .muted { flex: none; }

@media (width < 700px) {
  .events :global(:is(th, td, col):nth-child(n + 4)) { display: none; }
}
