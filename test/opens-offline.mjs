#!/usr/bin/env node
// Visits the built site once, stops its server, and opens it again in a restarted Chromium. A page
// test only simulates the copy that the browser keeps, so this is the one check of the real thing.
import assert from "node:assert/strict";
import { spawn, spawnSync } from "node:child_process";
import { once } from "node:events";
import { mkdtempSync, readFile, rmSync, writeFileSync } from "node:fs";
import { createServer } from "node:http";
import { tmpdir } from "node:os";
import { extname, join } from "node:path";
import { setTimeout as sleep } from "node:timers/promises";

const { CHROME, CHROME_PATH, SITE, SKIP_FILE } = process.env;
const contentTypes = { ".html": "text/html", ".js": "text/javascript", ".css": "text/css" };

const chromium = [CHROME, CHROME_PATH, "chromium", "chromium-browser", "google-chrome"]
  .find((name) => name && spawnSync(name, ["--version"]).status === 0);
if (!chromium) {
  writeFileSync(SKIP_FILE, "There's no Chromium.");
  process.exit(0);
}

// With no-store, the browser's ordinary cache can't stand in for the page's own copy.
function serve(request, response) {
  const file = request.url === "/" ? "index.html" : request.url.split("?")[0];
  readFile(join(SITE, file), (error, body) => {
    const type = contentTypes[extname(file)] ?? "application/octet-stream";
    response.writeHead(error ? 404 : 200, { "content-type": type, "cache-control": "no-store" });
    response.end(body);
  });
}

// Returns a function that makes one call of Chromium's DevTools protocol.
function connect(browser) {
  const waiting = [];
  let unread = "";
  browser.stdio[4].setEncoding("utf8").on("data", (chunk) => {
    const messages = (unread + chunk).split("\0");
    unread = messages.pop();
    for (const reply of messages.map((text) => JSON.parse(text))) waiting[reply.id]?.(reply.result);
  });

  return (method, params, sessionId) => new Promise((resolve) => {
    const id = waiting.push(resolve) - 1;
    browser.stdio[3].write(JSON.stringify({ id, method, params, sessionId }) + "\0");
  });
}

// Starts Chromium at the address, takes the steps, and quits.
async function visit(address, profile, steps) {
  const flags = ["--headless", "--remote-debugging-pipe", "--disable-background-networking"];
  if (process.getuid() === 0) flags.push("--no-sandbox");  // Chromium has none for root.
  const browser = spawn(chromium, [...flags, "--window-size=500,900", `--user-data-dir=${profile}`], {
    stdio: ["ignore", "ignore", "ignore", "pipe", "pipe"],
    timeout: 120_000,
  });
  const exited = once(browser, "exit");
  const call = connect(browser);
  try {
    const { targetId } = await call("Target.createTarget", { url: address });
    const { sessionId } = await call("Target.attachToTarget", { targetId, flatten: true });
    const evaluate = async (expression) => {
      const reply = await call("Runtime.evaluate", { expression, awaitPromise: true }, sessionId);
      return reply?.result.value;
    };

    const becomes = async (expression, expected) => {
      const deadline = Date.now() + 30_000;
      while (await evaluate(expression) !== expected && Date.now() < deadline) await sleep(50);
      const found = await evaluate(expression);
      assert.equal(found, expected, `${expression} is ${found}, and not ${expected}`);
    };

    const element = (selector) => `document.querySelector(${JSON.stringify(selector)})`;
    const shows = (selector, text) => becomes(`${element(selector)}?.textContent`, text);
    const click = async (selector) => {
      await becomes(`${element(selector)} !== null`, true);
      await evaluate(`${element(selector)}.click()`);
    };

    await steps({ becomes, shows, click });
  } finally {
    call("Browser.close");
    await exited;
  }
}

const server = createServer(serve).listen(0, "127.0.0.1").unref();
await once(server, "listening");
const address = `http://127.0.0.1:${server.address().port}/`;
const profile = mkdtempSync(join(tmpdir(), "tally-"));
try {
  await visit(address, profile, async ({ becomes, shows, click }) => {
    await click(".big");
    await shows(".figure", "1");
    await becomes("navigator.serviceWorker.getRegistration().then(it => it?.active?.state)", "activated");
  });

  server.close();
  await assert.rejects(fetch(address));

  await visit(address, profile, async ({ becomes, shows, click }) => {
    await shows(".figure", "1");
    await becomes("document.querySelector('.big').offsetHeight >= 80", true);  // It has its styles.
    await click(".big");
    await shows(".figure", "2");
    await click("[role=tab]:nth-of-type(3)");
    await shows(".ledger tbody td:nth-child(2)", "2");
  });
} finally {
  rmSync(profile, { recursive: true, force: true, maxRetries: 10 });
}
