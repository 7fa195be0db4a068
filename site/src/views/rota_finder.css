.finder { display: grid; grid-template-columns: minmax(0, 1fr); gap: 8px; padding-top: 12px; border-top: 1px solid var(--border); outline: none; }
#search-status { flex: 1 1 20rem; font-size: 13px; }
.no-rota { white-space: normal; }
.use, .use b { position: relative; display: inline-flex; align-items: center; gap: 4px; min-height: 30px; }
