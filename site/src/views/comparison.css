.plans { display: grid; grid-template-columns: auto 1fr; gap: 2px 12px; margin: 0; font-size: 13px; }
dt { color: var(--foreground); font-weight: 600; }
dd { margin: 0; color: var(--muted-foreground); }
section > button { align-self: start; margin-top: auto; }
