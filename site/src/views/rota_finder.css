.finder { display: grid; grid-template-columns: minmax(0, 1fr); gap: 8px; padding-top: 12px; border-top: 1px solid var(--border); outline: none; }
#search-status { flex: 1 1 20rem; font-size: 13px; }
.no-rota { white-space: normal; }
.use, .use b { position: relative; display: inline-flex; align-items: center; gap: 4px; min-height: 30px; }

/* The table's own cards don't label their figures, so a phone keeps the days' columns, and puts a
   rota's times and its button on a line above them. */
@media (width < 700px) {
  .rotas :global(:is(table, thead, tbody)) { display: block; min-width: 0; }
  .rotas :global(tr) { display: grid; grid-template-columns: repeat(4, minmax(0, 1fr)); align-items: center; padding-block: 2px; border-bottom: 1px solid var(--border); }
  .rotas :global(tr :is(th, td)) { width: auto; height: auto; border: 0; box-shadow: none; }
  .rotas :global(:is(colgroup, th:first-child, th:last-child)) { display: none; }
  .rotas :global(td:first-child) { grid-area: 1 / 1 / 2 / 5; padding-right: 120px; }
  .rotas :global(td:has(.use)) { grid-area: 1 / 3 / 2 / 5; justify-self: end; }
  .rotas :global(td:only-child) { padding-right: 4px; }
}
