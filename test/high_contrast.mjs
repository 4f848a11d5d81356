#!/usr/bin/env node
// Reads the page's pixels in light and dark high contrast, which a page test can't turn on.
import assert from "node:assert/strict";
import { firstOfMarchKeys, firstPassKeys } from "./support/answers.mjs";
import { openTab, runChecks } from "./support/chromium.mjs";

// These are WCAG's least ratios of contrast.
const [forText, forShapes] = [4.5, 3];

// The window is tall enough for all of a dialog, and the date is 1 March 2027.
const openIn = theme => openTab({
  "Emulation.setDeviceMetricsOverride": { width: 1280, height: 1100, deviceScaleFactor: 2, mobile: false },
  "Emulation.setEmulatedMedia": {
    features: [{ name: "forced-colors", value: "active" }, { name: "prefers-color-scheme", value: theme }],
  },
  "Emulation.setTimezoneOverride": { timezoneId: "UTC" },
  "Page.enable": {},
  "Page.addScriptToEvaluateOnNewDocument": { source: `Date.now = () => ${Date.parse("2027-03-01T09:00Z")}` },
});

const contrast = (a, b) => (Math.max(a, b) + 0.05) / (Math.min(a, b) + 0.05);
const isReadable = text => contrast(text.ink, text.ground) >= forText;
const standsOut = (box, from) => contrast(box.ground, from.ground) >= forShapes;

// Takes a picture, and measures each piece of text that's in view, and the first match of each
// selector. A box's `ground` is the luminance of most of its pixels, and its `ink` the farthest from that.
async function look(tab, selectors = []) {
  await tab.run(async () => {
    await new Promise(requestAnimationFrame);
    const ending = document.getAnimations().filter(it => it.effect.getTiming().iterations < Infinity);
    await Promise.allSettled(ending.map(it => it.finished));
  });

  const { data } = await tab.send("Page.captureScreenshot", { optimizeForSpeed: true });
  return tab.run(async (png, selectors) => {
    const picture = await createImageBitmap(new Blob([Uint8Array.from(atob(png), it => it.charCodeAt(0))]));
    const pen = new OffscreenCanvas(picture.width, picture.height).getContext("2d", { willReadFrequently: true });
    pen.drawImage(picture, 0, 0);

    const linear = byte => (byte <= 10 ? byte / 3294.6 : ((byte / 255 + 0.055) / 1.055) ** 2.4);
    function measure({ x, y, width, height }) {
      const bytes = pen.getImageData(...[x, y, width, height].map(it => it * devicePixelRatio)).data;
      const counts = new Map();
      for (let at = 0; at < bytes.length; at += 4) {
        const luminance = 0.2126 * linear(bytes[at]) + 0.7152 * linear(bytes[at + 1]) + 0.0722 * linear(bytes[at + 2]);
        counts.set(luminance, (counts.get(luminance) ?? 0) + 1);
      }

      const greatest = by => [...counts.keys()].reduce((a, b) => (by(b) > by(a) ? b : a));
      const ground = greatest(it => counts.get(it));
      return { ground, ink: greatest(it => Math.abs(Math.log((it + 0.05) / (ground + 0.05)))) };
    }

    const texts = [];
    const walker = document.createTreeWalker(document.body, NodeFilter.SHOW_TEXT);
    while (walker.nextNode()) {
      const range = new Range();
      range.selectNode(walker.currentNode);
      const [box] = range.getClientRects();
      const onTop = box?.width > 1 && document.elementFromPoint(box.x + box.width / 2, box.y + box.height / 2);
      if (onTop === walker.currentNode.parentElement) texts.push({ text: range.toString(), ...measure(box) });
    }

    return { texts, boxes: selectors.map(it => measure(document.querySelector(it).getBoundingClientRect())) };
  }, data, selectors);
}

async function expectReadable(tab, labels) {
  const { texts } = await look(tab);
  const readable = texts.filter(isReadable).map(it => it.text);
  assert.deepEqual(labels.filter(it => !readable.includes(it)), [], "these can't be read");
}

async function expectToStandOut(tab, selector, from) {
  const [it, other] = (await look(tab, [selector, from])).boxes;
  assert(standsOut(it, other), `${selector} doesn't stand out from ${from}`);
}

async function choicesAndTodayShow(theme) {
  const choice = (group, place) => `[aria-label="${group}"] button:nth-child(${place})`;
  const tab = await openIn(theme);
  await expectReadable(tab, ["Gentle", "Brisk", "Clockwise", "Counterclockwise"]);
  for (const group of ["Pace", "Spin"]) await expectToStandOut(tab, choice(group, 1), ".actions .primary");
  await tab.click("Brisk");
  await expectReadable(tab, ["Gentle", "Brisk"]);
  await expectToStandOut(tab, choice("Pace", 2), choice("Pace", 1));
  await expectToStandOut(tab, ".mark", '[aria-label="Today"]');

  await tab.click("Puzzles");
  await expectReadable(tab, ["1. First Pass"]);
  await expectToStandOut(tab, ".tile:nth-child(1) strong", ".tile:nth-child(2) strong");
  await tab.click("1 March 2027");
  await tab.press(firstOfMarchKeys + "sf");
  await tab.until(() => document.querySelector(".mark") === null);
  await tab.click("Puzzles");
  await expectReadable(tab, ["1", "Gold"]);
  await tab.close();
}

// This names no control, so it covers whatever comes to be on the screen.
async function faultsOn(tab) {
  const choices = await tab.run(() => {
    const all = (document.querySelector("dialog") ?? document).querySelectorAll("[aria-pressed], [aria-current]");
    return [...all].map(it => {
      it.id = `choice-${crypto.randomUUID()}`;
      const { x, y } = it.getBoundingClientRect();
      const isChosen = (it.ariaPressed ?? it.ariaCurrent) === "true";
      return { selector: `#${it.id}`, label: it.textContent, x, y, isChosen };
    });
  });

  // The mouse is left on the last that's chosen, as it is after a click.
  const last = choices.findLast(it => it.isChosen) ?? { x: 0, y: 0 };
  await tab.send("Input.dispatchMouseEvent", { type: "mouseMoved", x: last.x + 10, y: last.y + 10 });

  // A tile is mostly its picture, so it's judged by what's behind its name.
  const parts = choices.map(it => `${it.selector} strong, ${it.selector}:not(:has(strong))`);
  const { texts, boxes: [page, ...boxes] } = await look(tab, ["h2", ...parts]);
  assert(texts.length > 20);
  return [
    ...texts.filter(it => !isReadable(it)).map(it => `"${it.text}" can't be read`),
    ...choices
      .filter((it, i) => it.isChosen !== standsOut(boxes[i], page))
      .map(it => `"${it.label}" ${it.isChosen ? "doesn't stand" : "stands"} out`),
  ];
}

async function everyScreenCanBeRead(theme) {
  const tab = await openIn(theme);
  const faults = new Set();

  // A step is a button's words, or keys after a colon.
  for (const steps of [
    ["Sound", "Hint"],
    ["Puzzles"],
    ["1. First Pass", ":wrsf"],
    ["Puzzles"],
    ["1. First Pass", `:zwr${firstPassKeys}sf`],
    ["Puzzles"],
    ["1. First Pass", "Show me", ":f"],
    ["Today", ":sf", "Puzzles"],
    ["1. First Pass", "Today", `:z${firstOfMarchKeys}sf`],
    ["Puzzles"],
    ["1. First Pass", "Free play", ":sf", "Copy link"],
    ["How to play"],
  ]) {
    for (const step of steps) {
      await (step.startsWith(":") ? tab.press(step.slice(1)) : tab.click(step));
      await tab.run(() => new Promise(requestAnimationFrame));
    }

    for (const fault of await faultsOn(tab)) faults.add(fault);
  }

  assert.deepEqual([...faults], [], `in ${theme} high contrast`);
  await tab.close();
}

const inBothThemes = check => () => Promise.all(["light", "dark"].map(check));
await runChecks([choicesAndTodayShow, everyScreenCanBeRead].map(inBothThemes));
