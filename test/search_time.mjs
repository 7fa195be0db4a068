#!/usr/bin/env node
// Page tests have no real workers. This times the built page's search in Chromium, with every time
// free, while the day plays. The sign's extreme settings are the slowest, since few rotas can be
// ruled out early.
import { spawn } from "node:child_process";
import { once } from "node:events";
import { mkdtempSync, readFile, rmSync } from "node:fs";
import { createServer } from "node:http";
import { tmpdir } from "node:os";
import { extname, join } from "node:path";
import { setTimeout as sleep } from "node:timers/promises";

const site = process.env.SITE;
const mostSearchMs = 10_000;

const server = createServer((request, response) => {
  const path = request.url === "/" ? "index.html" : request.url;
  readFile(join(site, path), (error, body) => {
    const type = extname(path) === ".js" ? "text/javascript" : "text/html";
    response.writeHead(error ? 404 : 200, { "content-type": type }).end(body);
  });
}).listen(0, "127.0.0.1");
await once(server, "listening");

const profile = mkdtempSync(join(tmpdir(), "search-time-"));
const browser = spawn(
  process.env.CHROME ?? process.env.CHROME_PATH ?? "chromium",
  ["--headless", "--no-sandbox", "--remote-debugging-pipe", `--user-data-dir=${profile}`],
  { stdio: ["ignore", "ignore", "ignore", "pipe", "pipe"], timeout: 120_000 },
);
browser.on("close", () => {
  server.close();
  rmSync(profile, { recursive: true, maxRetries: 5 });
});

const waiting = [];
let unread = "";
browser.stdio[4].setEncoding("utf8").on("data", (chunk) => {
  const messages = (unread + chunk).split("\0");
  unread = messages.pop();
  for (const reply of messages.map((text) => JSON.parse(text))) waiting[reply.id]?.(reply.result);
});

function send(method, params, sessionId) {
  return new Promise((resolve) => {
    const id = waiting.push(resolve) - 1;
    browser.stdio[3].write(JSON.stringify({ id, method, params, sessionId }) + "\0");
  });
}

// This runs in the page.
async function timeSearch(closes_at, has_timers) {
  const press = (label) =>
    [...document.querySelectorAll("button")].find((it) => it.textContent === label).click();
  localStorage.plan = JSON.stringify({ closes_at, counts: [540], has_timers });
  press("Replay");
  const start = performance.now();
  press("Find the best rotas");

  const status = document.querySelector("#search-status");
  let last = start, frameMs = 0;
  do {
    await new Promise(requestAnimationFrame);
    frameMs = Math.max(frameMs, performance.now() - last);
    last = performance.now();
  } while (status.textContent.includes("Searching"));

  const isFound = document.querySelectorAll("#rotas tbody tr").length === 4
    && status.textContent.includes(`FULL at ${closes_at}${has_timers ? ", barrier timers" : ""}.`);
  return { isFound, searchMs: Math.round(last - start), frameMs: Math.round(frameMs) };
}

try {
  const url = `http://127.0.0.1:${server.address().port}/`;
  const { targetId } = await send("Target.createTarget", { url });
  const { sessionId } = await send("Target.attachToTarget", { targetId, flatten: true });
  const evaluate = async (expression) => {
    const options = { expression, awaitPromise: true, returnByValue: true };
    return (await send("Runtime.evaluate", options, sessionId))?.result.value;
  };

  while (!await evaluate(`!!document.querySelector("#search-status")`)) await sleep(100);
  for (const [closesAt, hasTimers] of [[160, false], [240, false], [160, true], [240, true]]) {
    const timed = await evaluate(`(${timeSearch})(${closesAt}, ${hasTimers})`);

    // A search that held up the page would be one long frame.
    const isOk = timed.isFound && timed.searchMs <= mostSearchMs && timed.frameMs < timed.searchMs / 2;
    console.log(isOk ? "ok" : "FAILED", `FULL at ${closesAt}, timers ${hasTimers ? "on" : "off"}:`, timed);
    if (!isOk) process.exitCode = 1;
  }
} finally {
  send("Browser.close");
}
