.transport { display: flex; flex-wrap: wrap; align-items: center; gap: 8px; }
#clock { width: 96px; font-size: 30px; font-weight: 700; line-height: 1; }
.primary { min-width: 88px; }
