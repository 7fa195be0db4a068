.stack { --gap: 6px; }
.times { display: grid; grid-template-columns: repeat(auto-fill, minmax(72px, 1fr)); gap: 4px; }

label {
  position: relative;
  display: flex;
  align-items: center;
  justify-content: center;
  gap: 5px;
  width: auto;
  height: 32px;
  border: 1px solid var(--border);
  border-radius: var(--radius);
  font-size: 13px;
  cursor: pointer;
  user-select: none;
}

label:has(:checked) { border-color: var(--primary); background: var(--secondary); font-weight: 700; }
input { margin: 0; }

/* The checkbox takes every press on its label, which would scroll the page to give it the focus. */
input::after { content: ""; position: absolute; inset: -1px; }
