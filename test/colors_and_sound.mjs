#!/usr/bin/env node
// Checks what a page test can't observe: the colors that the style sheets give, the notes that
// start, and a page that the browser keeps for Back. It opens the built site in Chromium, and drives
// that by its DevTools protocol.
import assert from "node:assert/strict";
import { spawn } from "node:child_process";
import { EventEmitter, once } from "node:events";
import { mkdtemp, readFile, rm } from "node:fs/promises";
import { createServer } from "node:http";
import { tmpdir } from "node:os";
import { extname, join } from "node:path";
import { setTimeout as sleep } from "node:timers/promises";

const contentTypes = { ".html": "text/html", ".js": "text/javascript", ".svg": "image/svg+xml" };

const server = createServer(async (request, response) => {
  const { pathname } = new URL(request.url, "http://localhost");
  const file = join(process.env.SITE, pathname === "/" ? "index.html" : pathname);
  const body = await readFile(file).catch(() => null);
  response.writeHead(body ? 200 : 404, { "content-type": contentTypes[extname(file)] ?? "" });
  response.end(body);
});
await once(server.listen(0, "127.0.0.1"), "listening");

const profile = await mkdtemp(join(tmpdir(), "magnet-"));
const flags = ["--headless", "--mute-audio", "--remote-debugging-pipe", `--user-data-dir=${profile}`];
if (process.env.STET_NO_BROWSER_SANDBOX === "1") flags.push("--no-sandbox");
const chromium = spawn(process.env.CHROME_PATH ?? "chromium", flags, {
  stdio: ["ignore", "ignore", "ignore", "pipe", "pipe"],
});
const exited = once(chromium, "exit");

// Each message is JSON, and ends with a zero byte.
const waiting = [];
const events = new EventEmitter();
let unread = "";
chromium.stdio[4].setEncoding("utf8").on("data", chunk => {
  const messages = (unread + chunk).split("\0");
  unread = messages.pop();
  for (const message of messages.map(text => JSON.parse(text))) {
    if (message.method) events.emit(message.method);
    else waiting[message.id](message);
  }
});

async function send(method, params = {}, sessionId) {
  const reply = await new Promise(resolve => {
    const id = waiting.push(resolve) - 1;
    chromium.stdio[3].write(JSON.stringify({ id, method, params, sessionId }) + "\0");
  });
  assert.equal(reply.error ?? reply.result.exceptionDetails, undefined);
  return reply.result;
}

// Each tab is in a browser with nothing saved.
async function openTab() {
  const { browserContextId } = await send("Target.createBrowserContext");
  const { targetId } = await send("Target.createTarget", { url: "about:blank", browserContextId });
  const { sessionId } = await send("Target.attachToTarget", { targetId, flatten: true });
  const tab = {
    async run(code, ...values) {
      const expression = `(${code})(...${JSON.stringify(values)})`;
      const options = { expression, returnByValue: true, awaitPromise: true, userGesture: true };
      return (await send("Runtime.evaluate", options, sessionId)).result.value;
    },
    async until(condition) {
      const deadline = Date.now() + 120_000;
      while (!(await tab.run(condition))) {
        assert(Date.now() < deadline, `never true: ${condition}`);
        await sleep(100);
      }
    },
    visit: path => send("Page.navigate", { url: `http://127.0.0.1:${server.address().port}${path}` }, sessionId),
    async back() {
      const { entries, currentIndex } = await send("Page.getNavigationHistory", {}, sessionId);
      await send("Page.enable", {}, sessionId);
      const arrived = once(events, "Page.frameNavigated", { signal: AbortSignal.timeout(120_000) });
      await send("Page.navigateToHistoryEntry", { entryId: entries[currentIndex - 1].id }, sessionId);
      await arrived;
    },
    click: label => tab.run(label => document.querySelector(`[aria-label="${label}"]`).click(), label),
    async press(letters) {
      for (const key of letters) {
        for (const type of ["keyDown", "keyUp"]) {
          await send("Input.dispatchKeyEvent", { type, key }, sessionId);
        }
      }
    },
    // The colors of every match, once any fade has finished.
    colors: (selector, property) => tab.run(async (selector, property) => {
      const fades = document.getAnimations().filter(it => it instanceof CSSTransition);
      await Promise.allSettled(fades.map(it => it.finished));
      return [...document.querySelectorAll(selector)].map(it => getComputedStyle(it)[property]);
    }, selector, property),
  };

  await tab.visit("/");
  await tab.until(() => document.querySelector(".tabletop") !== null);
  return tab;
}

// From the first plan, these line up 7 o'clock, 15° left, gentle, which wins First Pass.
const winningKeys = "eaaa";

async function scuffsTurnGold() {
  const [white, gold] = ["rgb(230, 244, 255)", "rgb(255, 194, 51)"];
  const tab = await openTab();

  // There are five scuffs, each a line and an arrowhead.
  assert.deepEqual(await tab.colors(".scuff .scratch", "stroke"), Array(10).fill(white));
  await tab.press(winningKeys);
  await tab.until(() => document.querySelector(".message").textContent.includes("fits the scuffs"));
  assert.deepEqual(await tab.colors(".scuff .scratch", "stroke"), Array(10).fill(gold));
  assert.deepEqual(await tab.colors(".scuff .haze", "stroke"), Array(5).fill(gold));
}

async function eachDirectionHasItsOwnColor() {
  const tab = await openTab();
  await tab.click("How to play");
  await tab.until(() => document.querySelector(".rose") !== null);
  const colors = await tab.colors(".rose .head", "fill");
  assert.equal(colors.length, 8);
  assert.deepEqual([...new Set(colors)], colors);
}

async function eachMedalHasItsOwnColor() {
  const tab = await openTab();
  await tab.run(() => {
    for (const [i, medal] of ["gold", "silver", "bronze"].entries()) {
      const title = ["First Pass", "Millrace", "Stir the Hive"][i];
      const key = `medals/${title}/win`;
      localStorage.setItem(key, JSON.stringify({ medal, scored_on: "2027-01-01" }));
      dispatchEvent(new StorageEvent("storage", { key, storageArea: localStorage }));
    }
  });
  await tab.click("Puzzles");
  await tab.until(() => document.querySelectorAll(".tile .medal").length === 3);
  const [gold, silver, bronze] = ["rgb(255, 203, 69)", "rgb(211, 220, 228)", "rgb(217, 140, 82)"];
  assert.deepEqual(await tab.colors(".tile .medal", "backgroundColor"), [gold, silver, bronze]);
}

// Wins First Pass without skipping ahead, and counts the notes before the win and after it.
async function notesOfAWin(clicksOnSound) {
  const tab = await openTab();
  await tab.run(() => {
    window.notes = { swinging: 0, won: 0 };
    const start = AudioScheduledSourceNode.prototype.start;
    AudioScheduledSourceNode.prototype.start = function (...when) {
      window.notes[document.querySelector(".tally.perfect") ? "won" : "swinging"] += 1;
      start.apply(this, when);
    };
  });

  for (let i = 0; i < clicksOnSound; i++) await tab.click("Sound");
  await tab.press(winningKeys + "s");
  await tab.until(() => document.querySelector(".tally.perfect") !== null);

  // The winning scale takes just over half a second.
  await sleep(2000);
  return tab.run(() => window.notes);
}

async function notesStartOnlyWithSoundOn() {
  assert.deepEqual(await notesOfAWin(2), { swinging: 0, won: 0 });

  // This shows that a note would have been counted. The scale's first may come before the tally.
  const { swinging, won } = await notesOfAWin(1);
  assert(swinging > 1 && won > 0, `with Sound on, the notes were ${swinging} and ${won}`);
}

async function backFindsTheShowingEnded() {
  const tab = await openTab();
  await tab.run(() => document.querySelector(".show-me button").click());
  await tab.until(() => document.querySelector(".show-me button").textContent === "Done");
  await tab.visit("/?puzzle=rings-344-579");
  await tab.until(() => document.querySelector(".goal h2")?.textContent === "A friend's puzzle");
  await tab.back();
  await tab.until(() => document.querySelector(".tally")?.textContent === "19 of 59 match");
}

try {
  await scuffsTurnGold();
  await eachDirectionHasItsOwnColor();
  await eachMedalHasItsOwnColor();
  await notesStartOnlyWithSoundOn();
  await backFindsTheShowingEnded();
} finally {
  chromium.stdio[3].end();
  await exited;
  server.close();
  await rm(profile, { recursive: true, maxRetries: 5 });
}
