// Opens the built site in Chromium, for the scripts that look at a real printout.
import assert from "node:assert/strict";
import { spawn } from "node:child_process";
import { once } from "node:events";
import { mkdtemp, readFile, rm } from "node:fs/promises";
import { createServer } from "node:http";
import { tmpdir } from "node:os";
import { extname, join } from "node:path";
import { setTimeout as sleep } from "node:timers/promises";

async function serveSite() {
  const types = { ".html": "text/html", ".js": "text/javascript", ".css": "text/css" };
  const server = createServer(async (request, reply) => {
    const { pathname } = new URL(request.url, "http://127.0.0.1");
    const file = extname(pathname) ? pathname : "index.html";
    const body = await readFile(join(process.env.SITE, file)).catch(() => null);
    reply.writeHead(body ? 200 : 404, { "content-type": types[extname(file)] ?? "" }).end(body);
  });
  await once(server.listen(0, "127.0.0.1"), "listening");
  return server;
}

// Returns a function that sends Chromium a DevTools command, and waits for its result.
function connect(chromium) {
  const waiting = [];
  let unread = "";
  chromium.stdio[4].setEncoding("utf8").on("data", (text) => {
    const messages = (unread + text).split("\0");
    unread = messages.pop();
    for (const message of messages.map((json) => JSON.parse(json))) waiting[message.id]?.(message);
  });

  return (method, params, sessionId) => new Promise((resolve, reject) => {
    const id = waiting.length;
    waiting.push(({ result, error }) => (error ? reject(new Error(error.message)) : resolve(result)));
    chromium.stdio[3].write(JSON.stringify({ id, method, params, sessionId }) + "\0");
  });
}

async function openTab(send, site) {
  const { targetId } = await send("Target.createTarget", { url: "about:blank" });
  const { sessionId } = await send("Target.attachToTarget", { targetId, flatten: true });
  const tab = (method, params) => send(method, params, sessionId);

  async function evaluate(expression) {
    const reply = await tab("Runtime.evaluate", { expression, awaitPromise: true, returnByValue: true });
    assert.equal(reply.exceptionDetails, undefined);
    return reply.result.value;
  }

  async function waitFor(selector) {
    while (!(await evaluate(`document.querySelector("${selector}") !== null`))) await sleep(20);
  }

  return { tab, evaluate, waitFor, visit: (path) => tab("Page.navigate", { url: site + path }) };
}

export async function inChromium(check) {
  const server = await serveSite();
  const profile = await mkdtemp(join(tmpdir(), "printout-"));
  const flags = ["--headless", "--remote-debugging-pipe", `--user-data-dir=${profile}`];
  if (process.getuid?.() === 0) flags.push("--no-sandbox");  // Chromium has no sandbox for root.
  const chromium = spawn(process.env.CHROME || process.env.CHROME_PATH || "chromium", flags, {
    stdio: ["ignore", "ignore", "inherit", "pipe", "pipe"],
    signal: AbortSignal.timeout(120_000),
  });
  const closed = once(chromium, "close");
  try {
    await Promise.race([
      openTab(connect(chromium), `http://127.0.0.1:${server.address().port}`).then(check),
      closed.then(() => assert.fail("Chromium stopped early")),
    ]);
  } finally {
    chromium.kill();
    await closed;
    server.close();
    await rm(profile, { recursive: true, force: true, maxRetries: 10 });
  }
}
