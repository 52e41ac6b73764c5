#!/usr/bin/env node
// A drag with the mouse's right button changes nothing. A page test can't hold that button down, so
// this drives Chromium itself, on the built site that `stet test --scripts` names in SITE.
import assert from "node:assert/strict";
import { spawn } from "node:child_process";
import { once } from "node:events";
import { mkdtemp, readFile, rm } from "node:fs/promises";
import { createServer } from "node:http";
import { tmpdir } from "node:os";
import { extname, join } from "node:path";
import { setTimeout as sleep } from "node:timers/promises";

const types = { ".html": "text/html", ".js": "text/javascript", ".css": "text/css" };
const server = createServer(async (request, response) => {
  const file = request.url === "/" ? "index.html" : request.url;
  const body = await readFile(join(process.env.SITE, file)).catch(() => null);
  response.writeHead(body ? 200 : 404, { "content-type": types[extname(file)] ?? "text/plain" });
  response.end(body);
});
await once(server.listen(0, "127.0.0.1").unref(), "listening");

const profile = await mkdtemp(join(tmpdir(), "right-drag-"));
const flags = ["--headless", "--remote-debugging-pipe", "--window-size=1440,1200"];

// Chromium won't start as root with its sandbox on.
if (process.getuid() === 0) flags.push("--no-sandbox");
const chromium = spawn(
  process.env.CHROME_PATH ?? "chromium",
  [...flags, `--user-data-dir=${profile}`],
  { stdio: ["ignore", "ignore", "ignore", "pipe", "pipe"], timeout: 120_000 },
);

// The DevTools protocol sends JSON each way, with a zero byte after each message.
const waiting = new Map();
let unread = "";
chromium.stdio[4].setEncoding("utf8").on("data", text => {
  const messages = (unread + text).split("\0");
  unread = messages.pop();
  for (const reply of messages.map(message => JSON.parse(message))) waiting.get(reply.id)?.(reply);
});

let sessionId;
async function send(method, params) {
  const id = waiting.size + 1;
  chromium.stdio[3].write(JSON.stringify({ id, sessionId, method, params }) + "\0");
  const reply = await new Promise(resolve => waiting.set(id, resolve));
  assert.ifError(reply.error);
  return reply.result;
}

async function evaluate(expression) {
  const options = { expression, awaitPromise: true, returnByValue: true };
  return (await send("Runtime.evaluate", options)).result.value;
}

const nextFrame = () => evaluate("new Promise(requestAnimationFrame)");
const savedText = () => evaluate(`localStorage.getItem("design")`);
const figures = () =>
  evaluate(`[...document.querySelectorAll(".figure strong")].map(figure => figure.textContent)`);

async function dragFirstPoint(button) {
  const { x, y } = await evaluate(`(() => {
    const box = document.querySelector('[aria-label="Point 1"]').getBoundingClientRect();
    return { x: box.x + box.width / 2, y: box.y + box.height / 2 };
  })()`);

  for (const [type, by] of [["mousePressed", 0], ["mouseMoved", 40], ["mouseReleased", 40]]) {
    await send("Input.dispatchMouseEvent", { type, button, x: x + by, y: y - by, clickCount: 1 });
    await nextFrame();
  }
}

try {
  const { targetId } = await send("Target.createTarget", { url: "about:blank" });
  ({ sessionId } = await send("Target.attachToTarget", { targetId, flatten: true }));
  await send("Page.navigate", { url: `http://127.0.0.1:${server.address().port}/` });
  while ((await figures()).length === 0) await sleep(100);

  const everyday = ["0.82\u00a0m", "34.5\u00a0s", "400"];
  await dragFirstPoint("right");
  assert.deepEqual(await figures(), everyday);
  assert.equal(await savedText(), null);

  // This shows that the same drag does reach the handle.
  await dragFirstPoint("left");
  assert.notDeepEqual(await figures(), everyday);
  assert.notEqual(await savedText(), null);
} finally {
  chromium.kill();
  await once(chromium, "exit");
  await rm(profile, { recursive: true, maxRetries: 10 });
}
