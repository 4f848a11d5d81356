// Serves the built site, opens it in Chromium, and drives that by its DevTools protocol.
import assert from "node:assert/strict";
import { spawn } from "node:child_process";
import { EventEmitter, once } from "node:events";
import { mkdtemp, readFile, rm } from "node:fs/promises";
import { createServer } from "node:http";
import { tmpdir } from "node:os";
import { extname, join } from "node:path";
import { setTimeout as sleep } from "node:timers/promises";

const contentTypes = { ".html": "text/html", ".js": "text/javascript", ".svg": "image/svg+xml" };

const server = createServer(async (request, response) => {
  const { pathname } = new URL(request.url, "http://localhost");
  const file = join(process.env.SITE, pathname === "/" ? "index.html" : pathname);
  const body = await readFile(file).catch(() => null);
  response.writeHead(body ? 200 : 404, { "content-type": contentTypes[extname(file)] ?? "" });
  response.end(body);
});
await once(server.listen(0, "127.0.0.1"), "listening");

const profile = await mkdtemp(join(tmpdir(), "magnet-"));
const flags = ["--headless", "--mute-audio", "--remote-debugging-pipe", `--user-data-dir=${profile}`];
if (process.env.STET_NO_BROWSER_SANDBOX === "1") flags.push("--no-sandbox");
const chromium = spawn(process.env.CHROME_PATH ?? "chromium", flags, {
  stdio: ["ignore", "ignore", "ignore", "pipe", "pipe"],
});
const exited = once(chromium, "exit");

// Each message is JSON, and ends with a zero byte.
const waiting = [];
const events = new EventEmitter();
let unread = "";
chromium.stdio[4].setEncoding("utf8").on("data", chunk => {
  const messages = (unread + chunk).split("\0");
  unread = messages.pop();
  for (const message of messages.map(text => JSON.parse(text))) {
    if (message.method) events.emit(message.method);
    else waiting[message.id](message);
  }
});

async function send(method, params = {}, sessionId) {
  const reply = await new Promise(resolve => {
    const id = waiting.push(resolve) - 1;
    chromium.stdio[3].write(JSON.stringify({ id, method, params, sessionId }) + "\0");
  });
  assert.equal(reply.error ?? reply.result.exceptionDetails, undefined);
  return reply.result;
}

// Each tab is in a browser with nothing saved. `setup` has DevTools commands to send before it loads.
export async function openTab(setup = {}) {
  const { browserContextId } = await send("Target.createBrowserContext");
  const { targetId } = await send("Target.createTarget", { url: "about:blank", browserContextId });
  const { sessionId } = await send("Target.attachToTarget", { targetId, flatten: true });
  const tab = {
    send: (method, params) => send(method, params, sessionId),
    close: () => send("Target.closeTarget", { targetId }),
    async run(code, ...values) {
      const expression = `(${code})(...${JSON.stringify(values)})`;
      const options = { expression, returnByValue: true, awaitPromise: true, userGesture: true };
      return (await send("Runtime.evaluate", options, sessionId)).result.value;
    },
    async until(condition) {
      const deadline = Date.now() + 120_000;
      while (!(await tab.run(condition))) {
        assert(Date.now() < deadline, `never true: ${condition}`);
        await sleep(100);
      }
    },
    visit: path => send("Page.navigate", { url: `http://127.0.0.1:${server.address().port}${path}` }, sessionId),
    async back() {
      const { entries, currentIndex } = await send("Page.getNavigationHistory", {}, sessionId);
      await send("Page.enable", {}, sessionId);
      const arrived = once(events, "Page.frameNavigated", { signal: AbortSignal.timeout(120_000) });
      await send("Page.navigateToHistoryEntry", { entryId: entries[currentIndex - 1].id }, sessionId);
      await arrived;
    },
    // Clicks the one button whose label, or else whose text, begins with these words.
    click: words => tab.run(words => {
      const buttons = [...document.querySelectorAll("button")];
      const matches = buttons.filter(it => (it.ariaLabel ?? it.textContent).startsWith(words));
      if (matches.length !== 1) throw new Error(`${matches.length} buttons begin with "${words}"`);
      matches[0].click();
    }, words),
    async press(letters) {
      for (const key of letters) {
        for (const type of ["keyDown", "keyUp"]) {
          await send("Input.dispatchKeyEvent", { type, key }, sessionId);
        }
      }
    },
    // The colors of every match, once any fade has finished.
    colors: (selector, property) => tab.run(async (selector, property) => {
      const fades = document.getAnimations().filter(it => it instanceof CSSTransition);
      await Promise.allSettled(fades.map(it => it.finished));
      return [...document.querySelectorAll(selector)].map(it => getComputedStyle(it)[property]);
    }, selector, property),
  };

  for (const [method, params] of Object.entries(setup)) await tab.send(method, params);
  await tab.visit("/");
  await tab.until(() => document.querySelector(".tabletop") !== null);
  return tab;
}

export async function runChecks(checks) {
  try {
    for (const check of checks) await check();
  } finally {
    chromium.stdio[3].end();
    await exited;
    server.close();
    await rm(profile, { recursive: true, maxRetries: 5 });
  }
}
