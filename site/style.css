@import "stet/look";

@palette { color: #14467f; gray: cool }

/* All over the page, amber is for a counter that's too high, and purple for one that's too low. */
:root {
  --radius: 6px;
  --font-size: 14px;
  --counted: light-dark(#1c64c4, #74b0ff);
  --high: light-dark(#e39a12, #e9a938);
  --high-text: light-dark(#8f5200, #f3c06a);
  --high-soft: light-dark(#fdf0d5, #3b2e14);
  --low: light-dark(#a1449f, #cf83d2);
  --low-text: light-dark(#862f85, #e2aae4);
  --low-soft: light-dark(#f7e6f7, #38223a);
  --gain: light-dark(#17795e, #55c7a2);
  --margin: max(16px, 50% - 720px);
}

body { font-variant-numeric: tabular-nums; }
html, body { background: light-dark(#eef1f5, #0e1116); }

/* A scroll bar that came and went would move everything sideways. */
html { overflow-y: scroll; }

.masthead {
  display: flex;
  align-items: center;
  justify-content: space-between;
  gap: 16px;
  padding: 10px var(--margin);
  background: #10294a;
  color: white;
}

.masthead h1 { margin: 0; font-size: 20px; }
.masthead p { margin: 0; color: #b9cbe4; font-size: 12px; }
.masthead button { flex: none; background: #ffffff1f; color: white; }
.masthead button:hover { background: #ffffff33; }

main { padding: 0 var(--margin) 24px; }

.day-picker { display: flex; flex-wrap: wrap; align-items: center; gap: 6px 24px; padding: 6px 0 12px; }
.day-picker p { flex: 1 1 26rem; margin: 0; font-size: 13px; }
main > [role=tabpanel] { margin: 0; padding: 0; }

.dashboard {
  display: grid;
  grid-template:
    "street totals" auto
    "street timeline" auto
    "plan timeline" 1fr
    "week week" auto
    "details details" auto
    / 336px minmax(0, 1fr);
  gap: 12px;
}

.street { grid-area: street; }
.plan { grid-area: plan; }
.totals { grid-area: totals; }
.timeline { grid-area: timeline; }
.week { grid-area: week; margin-top: var(--room-above); }
.details { grid-area: details; display: grid; grid-template-columns: minmax(0, 3fr) minmax(0, 2fr); gap: 12px; }

/* While she's in the week's panel, another tab can change the height of those above it. This has
   the browser keep the week in place, and not them. Marking a busy time has to move nothing even at
   the page's ends, so state/steady.stet takes care of that change. */
.dashboard:has(.week:focus-within) > :not(.week) { overflow-anchor: none; }

.panel { display: flex; flex-direction: column; gap: 10px; min-width: 0; padding: 14px; }
.panel > header { display: flex; flex-wrap: wrap; align-items: center; justify-content: space-between; gap: 8px 16px; margin: 0; }
.panel h2 { font-size: 15px; }
.panel h3 { font-size: 13px; }
.panel :is(h2, h3, p) { margin: 0; }

.legend { display: flex; flex-wrap: wrap; gap: 2px 16px; margin: 0; padding: 0; font-size: 12px; }
.legend li { display: flex; align-items: center; gap: 6px; margin: 0; }
.legend i { width: 16px; border-top: 2px solid; }

.panel :is(td, th) { height: 33px; padding-block: 4px; font-size: 13px; }

@media (width < 1080px) {
  .dashboard {
    grid-template: "street plan" "totals totals" "timeline timeline" "week week" "details details" / 1fr 1fr;
  }

  .details { grid-template-columns: minmax(0, 1fr); }
}

@media (width < 700px) {
  .dashboard { grid-template: "street" "totals" "timeline" "plan" "week" "details" / minmax(0, 1fr); }
  .masthead h1 { font-size: 16px; }
  .masthead p { font-size: 11px; }
  [role=tab] { font-size: 13px; }
  .panel :is(td, th) { padding-inline: 4px; }
}
