#!/usr/bin/env node
// Page tests have no real workers. This times the built page's search in Chromium, with every time
// free, while the day plays. The sign's extreme settings are the slowest, since few rotas can be
// ruled out early.
import { withPage } from "./chromium.mjs";

const mostSearchMs = 10_000;

// This runs in the page.
async function timeSearch(closes_at, has_timers) {
  const press = (label) =>
    [...document.querySelectorAll("button")].find((it) => it.textContent === label).click();
  localStorage.plan = JSON.stringify({ closes_at, counts: [540], has_timers });
  press("Replay");
  const start = performance.now();
  press("Find the best rotas");

  const status = document.querySelector("#search-status");
  let last = start, frameMs = 0;
  do {
    await new Promise(requestAnimationFrame);
    frameMs = Math.max(frameMs, performance.now() - last);
    last = performance.now();
  } while (status.textContent.includes("Searching"));

  const isFound = document.querySelectorAll("#rotas tbody tr").length === 4
    && status.textContent.includes(`FULL at ${closes_at}${has_timers ? ", barrier timers" : ""}.`);
  return { isFound, searchMs: Math.round(last - start), frameMs: Math.round(frameMs) };
}

await withPage(async ({ evaluate }) => {
  for (const [closesAt, hasTimers] of [[160, false], [240, false], [160, true], [240, true]]) {
    const timed = await evaluate(`(${timeSearch})(${closesAt}, ${hasTimers})`);

    // A search that held up the page would be one long frame.
    const isOk = timed.isFound && timed.searchMs <= mostSearchMs && timed.frameMs < timed.searchMs / 2;
    console.log(isOk ? "ok" : "FAILED", `FULL at ${closesAt}, timers ${hasTimers ? "on" : "off"}:`, timed);
    if (!isOk) process.exitCode = 1;
  }
});
