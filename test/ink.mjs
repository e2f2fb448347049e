#!/usr/bin/env node
// Checks that every word of a printed ticket is dark ink on white paper. A page test can't, since
// it still reads text that's white, transparent, clipped or off the sheet. So this opens the built
// site in Chromium, and looks at the pixels.
import assert from "node:assert/strict";
import { spawn } from "node:child_process";
import { once } from "node:events";
import { mkdtemp, readFile, rm } from "node:fs/promises";
import { createServer } from "node:http";
import { tmpdir } from "node:os";
import { extname, join } from "node:path";
import { setTimeout as sleep } from "node:timers/promises";

// This sample has a full calculation, a seal's explanation, remarks and a warning.
const ticket = "/tickets/1006";

// A letter sheet inside its margins.
const sheet = { width: 725, height: 965, deviceScaleFactor: 2, mobile: false };

async function serveSite() {
  const types = { ".html": "text/html", ".js": "text/javascript", ".css": "text/css" };
  const server = createServer(async (request, reply) => {
    const { pathname } = new URL(request.url, "http://127.0.0.1");
    const file = extname(pathname) ? pathname : "index.html";
    const body = await readFile(join(process.env.SITE, file)).catch(() => null);
    reply.writeHead(body ? 200 : 404, { "content-type": types[extname(file)] ?? "" }).end(body);
  });
  await once(server.listen(0, "127.0.0.1"), "listening");
  return server;
}

// Returns a function that sends Chromium a DevTools command, and waits for its result.
function connect(chromium) {
  const waiting = [];
  let unread = "";
  chromium.stdio[4].setEncoding("utf8").on("data", (text) => {
    const messages = (unread + text).split("\0");
    unread = messages.pop();
    for (const message of messages.map((json) => JSON.parse(json))) waiting[message.id]?.(message);
  });

  return (method, params, sessionId) => new Promise((resolve, reject) => {
    const id = waiting.length;
    waiting.push(({ result, error }) => (error ? reject(new Error(error.message)) : resolve(result)));
    chromium.stdio[3].write(JSON.stringify({ id, method, params, sessionId }) + "\0");
  });
}

// This runs in the page. It returns each of the ticket's texts, with what's wrong with it if any.
async function inspect(screenshot) {
  const bytes = Uint8Array.from(atob(screenshot), (character) => character.charCodeAt(0));
  const picture = await createImageBitmap(new Blob([bytes]));
  const canvas = new OffscreenCanvas(picture.width, picture.height).getContext("2d");
  canvas.drawImage(picture, 0, 0);

  function faultIn(box, element) {
    if (box.height < 9) return "is too small";
    if (box.left < 0 || box.right > innerWidth || box.bottom > innerHeight) return "is off the sheet";
    const onTop = document.elementFromPoint(box.x + box.width / 2, box.y + box.height / 2);
    if (onTop !== element) return "is clipped or covered";

    const area = [box.x, box.y, box.width, box.height].map((length) => length * devicePixelRatio);
    const { data } = canvas.getImageData(...area);
    const shades = [];
    for (let at = 0; at < data.length; at += 4) {
      shades.push(0.3 * data[at] + 0.6 * data[at + 1] + 0.1 * data[at + 2]);
    }
    if (!shades.some((shade) => shade < 128)) return "has no dark ink";
    if (!shades.some((shade) => shade > 240)) return "isn't on white";
  }

  const texts = [];
  const walker = document.createTreeWalker(document.querySelector(".paper"), NodeFilter.SHOW_TEXT);
  for (let node; (node = walker.nextNode()); ) {
    if (!node.data.trim()) continue;
    const range = new Range();
    range.selectNode(node);
    const lines = [...range.getClientRects()].filter((box) => box.width >= 1);
    const faults = lines.map((box) => faultIn(box, node.parentElement));
    texts.push({ text: node.data, fault: lines.length ? faults.find(Boolean) : "isn't drawn" });
  }
  return texts;
}

async function checkTicket(send, address) {
  const { targetId } = await send("Target.createTarget", { url: "about:blank" });
  const { sessionId } = await send("Target.attachToTarget", { targetId, flatten: true });
  const tab = (method, params) => send(method, params, sessionId);
  async function evaluate(expression) {
    const reply = await tab("Runtime.evaluate", { expression, awaitPromise: true, returnByValue: true });
    assert.equal(reply.exceptionDetails, undefined);
    return reply.result.value;
  }

  await tab("Emulation.setDeviceMetricsOverride", sheet);
  await tab("Page.navigate", { url: address });
  while (!(await evaluate(`document.querySelector(".paper") !== null`))) await sleep(100);

  // A page test can't see the print dialog being asked for, either.
  await evaluate(`window.print = () => (window.wasPrinted = true)`);
  await evaluate(`document.querySelector(".desk .primary").click()`);
  assert(await evaluate("window.wasPrinted"), "the Print button didn't print");

  for (const scheme of ["light", "dark"]) {
    const features = [{ name: "prefers-color-scheme", value: scheme }];
    await tab("Emulation.setEmulatedMedia", { media: "print", features });
    const { data } = await tab("Page.captureScreenshot");
    const texts = await evaluate(`(${inspect})("${data}")`);
    assert(texts.some(({ text }) => text === "178.17"), "the net barrels weren't inspected");
    const faulty = texts.filter(({ fault }) => fault);
    assert.deepEqual(faulty.map(({ text, fault }) => `in ${scheme} mode, "${text}" ${fault}`), []);
  }
}

const server = await serveSite();
const profile = await mkdtemp(join(tmpdir(), "ink-"));
const flags = ["--headless", "--remote-debugging-pipe", `--user-data-dir=${profile}`];
if (process.getuid?.() === 0) flags.push("--no-sandbox");  // Chromium has no sandbox for root.
const chromium = spawn(process.env.CHROME || process.env.CHROME_PATH || "chromium", flags, {
  stdio: ["ignore", "ignore", "inherit", "pipe", "pipe"],
  signal: AbortSignal.timeout(120_000),
});
const closed = once(chromium, "close");
const send = connect(chromium);
try {
  await Promise.race([
    checkTicket(send, `http://127.0.0.1:${server.address().port}${ticket}`),
    closed.then(() => assert.fail("Chromium stopped early")),
  ]);
} finally {
  chromium.kill();
  await closed;
  server.close();
  await rm(profile, { recursive: true, force: true, maxRetries: 10 });
}
