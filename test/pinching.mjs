#!/usr/bin/env node
// Checks that a pinch on the table zooms a phone's screen, which a page test can't observe.
import assert from "node:assert/strict";
import { setTimeout as sleep } from "node:timers/promises";
import { openTab, runChecks } from "./support/chromium.mjs";

const screen = { width: 390, height: 664 };
const firstPlan = ["6 o'clock", "straight"];

const openPhone = () => openTab({
  "Emulation.setDeviceMetricsOverride": { ...screen, deviceScaleFactor: 1, mobile: true },
  "Emulation.setTouchEmulationEnabled": { enabled: true, maxTouchPoints: 5 },
});

const zoom = tab => tab.run(() => visualViewport.scale);

const shown = tab => tab.run(() => {
  const texts = selector => [...document.querySelectorAll(selector)].map(it => it.textContent);
  return { plan: texts(".setting"), slides: texts(".slides .used span"), tally: texts(".tally")[0] };
});

// Where an element is on the screen, however that's zoomed.
const boxOf = (tab, selector) => tab.run(selector => {
  const { x, y, width, height } = document.querySelector(selector).getBoundingClientRect();
  const { offsetLeft, offsetTop, scale } = visualViewport;
  return { x: (x - offsetLeft) * scale, y: (y - offsetTop) * scale, width: width * scale, height: height * scale };
}, selector);

// The table's drawing is 12 units across, and its gates are 5.35 from the middle.
async function onTable(tab, x, y) {
  const box = await boxOf(tab, ".tabletop");
  return { x: box.x + box.width * (0.5 + x / 12), y: box.y + box.height * (0.5 + y / 12) };
}

// The points are on the screen, but DevTools takes them in the page's pixels, which grow with the zoom.
async function touch(tab, type, points) {
  const scale = await zoom(tab);
  const touchPoints = points.map(({ x, y }, id) => ({ x: x / scale, y: y / scale, id }));
  await tab.send("Input.dispatchTouchEvent", { type, touchPoints });
  for (let frame = 0; frame < 3; frame++) await tab.run(() => new Promise(requestAnimationFrame));
}

async function move(tab, from, to) {
  for (let step = 1; step <= 10; step++) {
    const between = (a, b) => a + ((b - a) * step) / 10;
    await touch(tab, "touchMove", from.map((it, i) => ({ x: between(it.x, to[i].x), y: between(it.y, to[i].y) })));
  }
}

// The pause keeps the screen from coasting.
async function lift(tab) {
  await sleep(150);
  await touch(tab, "touchEnd", []);
}

// Two fingers come down in turn, either side of the table's middle, and go from one gap to another.
async function pinch(tab, fromGap, toGap) {
  const { x, y } = await onTable(tab, 0, 0);
  const [from, to] = [fromGap, toGap].map(gap => [{ x: x - gap / 2, y }, { x: x + gap / 2, y }]);
  await touch(tab, "touchStart", from.slice(0, 1));
  await touch(tab, "touchStart", from);
  await move(tab, from, to);
  await lift(tab);
}

async function zoomingInDuringASlideIsNoTrap() {
  const tab = await openPhone();
  await tab.press("s");
  for (const gap of [340, 200]) await pinch(tab, 80, gap);
  assert((await zoom(tab)) >= 3);
  await tab.until(() => document.querySelector(".tally").textContent === "20 of 59 match");

  for (const gap of [340, 340]) await pinch(tab, gap, 40);
  assert.equal(await zoom(tab), 1);
  for (const selector of [".tabletop", ".actions .primary"]) {
    const box = await boxOf(tab, selector);
    assert(box.y >= 0 && box.y + box.height <= screen.height, `${selector} is out of view`);
  }

  const settled = { plan: firstPlan, slides: ["6 o'clock, straight, gentle, clockwise"], tally: "20 of 59 match" };
  assert.deepEqual(await shown(tab), settled);

  const betweenGates = (await onTable(tab, 5.35, 0)).x - (await onTable(tab, -5.35, 0)).x;
  await pinch(tab, betweenGates, 30);
  assert.deepEqual(await shown(tab), settled);

  await pinch(tab, 80, 260);
  assert((await zoom(tab)) > 1.5);
  assert.deepEqual(await shown(tab), settled);
  await tab.close();
}

await runChecks([zoomingInDuringASlideIsNoTrap]);
