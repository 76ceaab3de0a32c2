#!/usr/bin/env node
// Changes the turn while canoes are under way in real Chromium windows. Each window has its own
// process and its own copy of what's saved, so they can race as a page test's tabs never do.
import assert from "node:assert/strict";
import { spawn } from "node:child_process";
import { once } from "node:events";
import { mkdtemp, readFile, rm } from "node:fs/promises";
import { createServer } from "node:http";
import { tmpdir } from "node:os";
import { extname, join } from "node:path";
import { setTimeout as sleep } from "node:timers/promises";

const types = { ".html": "text/html", ".js": "text/javascript", ".css": "text/css" };
const server = createServer(async (request, response) => {
  const path = request.url === "/" ? "/index.html" : request.url;
  const body = await readFile(join(process.env.SITE, path)).catch(() => null);
  response.writeHead(body ? 200 : 404, { "content-type": types[extname(path)] ?? "text/plain" });
  response.end(body);
});
await once(server.listen(0, "127.0.0.1").unref(), "listening");

const profile = await mkdtemp(join(tmpdir(), "bearings-"));
const chromium = spawn(
  process.env.CHROME_PATH ?? process.env.CHROME ?? "chromium",
  ["--headless", "--no-sandbox", "--remote-debugging-pipe", `--user-data-dir=${profile}`],
  { stdio: ["ignore", "ignore", "ignore", "pipe", "pipe"], timeout: 300_000 },
);

// Chromium's messages are JSON, each ended by a zero byte.
const replies = [];
let unread = "";
chromium.stdio[4].setEncoding("utf8").on("data", text => {
  const messages = (unread + text).split("\0");
  unread = messages.pop();
  for (const message of messages.map(it => JSON.parse(it))) replies[message.id]?.(message);
});

async function send(method, params, sessionId) {
  const { result, error } = await new Promise(resolve => {
    const id = replies.push(resolve) - 1;
    chromium.stdio[3].write(JSON.stringify({ id, method, params, sessionId }) + "\0");
  });
  if (error) throw new Error(`${method}: ${error.message}`);
  return result;
}

// This runs in each window, and works the page by what's drawn on it, as paddler.tests does.
function installPaddler() {
  const all = selector => [...document.querySelectorAll(selector)];
  const number = (selector, name) =>
    Number(all(selector)[0].getAttribute(name).match(/-?[\d.]+/g).at(-1));

  async function find(label, selector = "button") {
    for (let tries = 0; tries < 1000; tries++) {
      const found = all(selector).find(it => (it.ariaLabel ?? it.textContent.trim()) === label);
      if (found) return found;
      await new Promise(resolve => setTimeout(resolve, 20));
    }
    throw new Error(`there's no "${label}" in: ${document.body?.innerText}`);
  }

  async function press(...labels) {
    for (const label of labels) (await find(label)).click();
    await new Promise(resolve => setTimeout(resolve));
  }

  function nudge(degrees, more, less) {
    const turn = (((Math.round(degrees) % 360) + 540) % 360) - 180;
    return press(...Array(Math.abs(turn)).fill(turn > 0 ? more : less));
  }

  // The correction is a multiple of the right one, so -1 applies it backward.
  async function takeBearing(correction) {
    const turn = degrees => nudge(degrees, "Turn 1° clockwise", "Turn 1° counterclockwise");
    const [x1, y1, x2, y2] = ["x1", "y1", "x2", "y2"].map(name => number(".pencil", name));
    await turn((Math.atan2(x2 - x1, y1 - y2) * 180) / Math.PI - number(".plate", "transform"));
    await press("The edge is set");
    await turn(-number(".ring", "transform"));
    await press("The ring is set");
    const stated = all(".stated")[0].textContent;
    const east = parseInt(stated) * (stated.endsWith("east") ? 1 : -1);
    await nudge(-east * correction, "Add 1°", "Subtract 1°");
  }

  async function readParty() {
    await press("Party");
    await find("Close");
    return all(".turn strong, .party .fact").map(it => it.textContent.trim()).join(" | ");
  }

  Object.assign(window, { find, press, takeBearing, readParty });
}

async function openWindow(browserContextId) {
  const target = { url: "about:blank", newWindow: true, browserContextId };
  const { targetId } = await send("Target.createTarget", target);
  const { sessionId } = await send("Target.attachToTarget", { targetId, flatten: true });
  await send("Page.navigate", { url: `http://127.0.0.1:${server.address().port}/` }, sessionId);
  const run = async expression => {
    const options = { expression, awaitPromise: true, returnByValue: true };
    const { result, exceptionDetails } = await send("Runtime.evaluate", options, sessionId);
    if (exceptionDetails) throw new Error(result.description);
    return result.value;
  };
  await run(`(${installPaddler})(); find("Party")`);
  assert.equal(await run("document.visibilityState"), "visible");
  return run;
}

const party = {
  paddlers: ["Bow", "Stern"].map((name, at) => ({ id: at + 1, name, book: {} })),
  turn: 0,
  next_id: 3,
};

// Bow is on the first lake of a checkout. Each window sends a canoe off with its correction, unless
// that's null, and then the first gives the turn to Stern. Returns what a new window shows.
async function changeTurn(corrections) {
  const { browserContextId } = await send("Target.createBrowserContext");
  const windows = await Promise.all(corrections.map(() => openWindow(browserContextId)));
  const [first, second] = windows;
  await second(`localStorage.party = '${JSON.stringify(party)}'`);
  await first(`find("Bow’s turn", "strong").then(() => press("Begin a checkout", "Begin"))`);
  for (const [at, run] of windows.entries()) {
    await run(`find("Give up").then(() => takeBearing(${corrections[at] ?? 0}))`);
  }

  await first(`press("Party")`);
  const paddling = windows.filter((_, at) => corrections[at] !== null);
  await Promise.all(paddling.map(run => run(`press("Paddle")`)));
  await first(`press("Take the turn, Stern")`);
  for (const run of windows) await run(`find("Show me")`);
  await sleep(1000);
  const shown = await (await openWindow(browserContextId))("readParty()");
  await send("Target.disposeBrowserContext", { browserContextId });
  return shown;
}

async function expectBow(corrections, line) {
  const expected = `Stern’s turn | Bow | ${line} | Stern | 0 | None | Not checked`;
  assert.equal(await changeTurn(corrections), expected, `with ${JSON.stringify(corrections)}`);
}

try {
  // Every canoe is logged once, whether or not the window that changes the turn has one.
  for (let others = 4; others >= 1; others--) {
    for (const own of [null, 1]) {
      const crossings = own === null ? others : others + 1;
      await expectBow([own, ...Array(others).fill(1)], `${crossings} | None | Checking, 1 of 5`);
    }
  }

  // That window's canoe lands first, so it's the one that counts for her checkout.
  await expectBow([-1, 1], "2 | Correction | Not yet");
} finally {
  server.close();
  chromium.kill();
  await once(chromium, "exit");
  await rm(profile, { recursive: true, force: true, maxRetries: 10 });
}
