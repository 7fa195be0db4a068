#!/usr/bin/env node
// In a page test, the page stops scrolling when the finger lifts. This flicks the built page, and
// then stops it with a touch on each control that a tap would set.
import { setTimeout as sleep } from "node:timers/promises";
import { withPage } from "./chromium.mjs";

await withPage(async ({ command, evaluate }) => {
  await command("Emulation.setDeviceMetricsOverride", { width: 390, height: 800, deviceScaleFactor: 1, mobile: true });
  await command("Emulation.setTouchEmulationEnabled", { enabled: true });
  const touch = (type, touchPoints, timestamp) =>
    command("Input.dispatchTouchEvent", { type, touchPoints, timestamp });
  const chosen = () => evaluate(`document.querySelector("#clock").textContent + localStorage.plan`);

  // The events have times of their own, so the flick is as fast on a slow machine.
  async function flick() {
    const start = Date.now() / 1000;
    await touch("touchStart", [{ x: 8, y: 700 }], start);
    for (let step = 1; step <= 5; step++) await touch("touchMove", [{ x: 8, y: 700 - step * 100 }], start + step / 100);
    await touch("touchEnd", [], start + 0.05);
    await sleep(100);
  }

  async function tap(x) {
    await touch("touchStart", [{ x, y: 400 }]);
    await touch("touchEnd", []);
    await sleep(1000);
  }

  // The page is too long to reach its end, and the control stays under the finger as it coasts.
  const style = (selector, css) => evaluate(`document.querySelector("${selector}").style.cssText = "${css}"`);
  await style("body", "height: 100000px");
  for (const [selector, x] of [["#chart", 100], [".scrubber", 200], [".threshold input", 300]]) {
    await style(selector, "position: fixed; inset: 300px 40px; width: 310px; height: 200px; min-height: 0; z-index: 9");
    await sleep(500);
    const before = await chosen();
    await flick();
    await tap(x);
    const stopped = await chosen();
    await tap(x);
    const tapped = await chosen();
    await style(selector, "");

    const isOk = stopped === before && tapped !== before;
    console.log(isOk ? "ok" : "FAILED", `${selector}:`, { before, stopped, tapped });
    if (!isOk) process.exitCode = 1;
  }
});
