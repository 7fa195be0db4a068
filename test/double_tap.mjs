#!/usr/bin/env node
// In a page test, the browser never counts two taps as a double tap. This double-taps the built
// page's buttons that stay under the finger, and would do something else the second time.
import { setTimeout as sleep } from "node:timers/promises";
import { withPage } from "./chromium.mjs";

await withPage(async ({ command, evaluate }) => {
  await command("Emulation.setDeviceMetricsOverride", { width: 390, height: 800, deviceScaleFactor: 1, mobile: true });
  await command("Emulation.setTouchEmulationEnabled", { enabled: true });
  const touch = (type, touchPoints, timestamp) =>
    command("Input.dispatchTouchEvent", { type, touchPoints, timestamp });

  // The events have times of their own, so the halves are as close on a slow machine.
  async function doubleTap(selector) {
    const button = `document.querySelector("${selector}")`;
    await evaluate(`${button}.scrollIntoView({ block: "center" })`);
    await sleep(1000);
    const box = await evaluate(`${button}.getBoundingClientRect().toJSON()`);
    const start = Date.now() / 1000;
    for (const time of [start, start + 0.15]) {
      await touch("touchStart", [{ x: box.x + box.width / 2, y: box.y + box.height / 2 }], time);
      await touch("touchEnd", [], time);
      await sleep(150);
    }
    await sleep(1000);
  }

  // Her plan, and the drivers that it misleads on each day and in the week.
  async function expectShown(expected) {
    const shown = await evaluate(`[
      document.querySelector(".plans dd:last-child").textContent,
      ...[...document.querySelectorAll("#week-totals tr:last-child td")].slice(1).map((cell) => parseInt(cell.textContent)),
    ].join(" | ")`);
    console.log(shown === expected ? "ok" : "FAILED", { shown, expected });
    if (shown !== expected) process.exitCode = 1;
  }

  await doubleTap("#suggestion button");
  await expectShown("FULL at 200, hand counts at 08:30, 15:00 | 30 | 60 | 85 | 265");

  // These are 08:00, 15:00 and 19:30.
  await evaluate(`localStorage.plan = JSON.stringify({ closes_at: 200, counts: [120, 540, 810] })`);
  await command("Page.reload");
  while (!await evaluate(`document.querySelectorAll(".count").length === 3`)) await sleep(100);
  await doubleTap("[aria-label='Remove the 08:00 count']");
  await expectShown("FULL at 200, hand counts at 15:00, 19:30 | 96 | 36 | 185 | 605");
});
