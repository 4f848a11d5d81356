#!/usr/bin/env node
// Checks that a pinch on the table zooms a phone's screen, which a page test can't observe.
import assert from "node:assert/strict";
import { setTimeout as sleep } from "node:timers/promises";
import { firstPassKeys } from "./support/answers.mjs";
import { openTab, runChecks } from "./support/chromium.mjs";

const screen = { width: 390, height: 664 };
const firstPlan = ["6 o'clock", "straight"];

const openPhone = () => openTab({
  "Emulation.setDeviceMetricsOverride": { ...screen, deviceScaleFactor: 1, mobile: true },
  "Emulation.setTouchEmulationEnabled": { enabled: true, maxTouchPoints: 5 },
});

const zoom = tab => tab.run(() => visualViewport.scale);

const shown = tab => tab.run(() => {
  const texts = selector => [...document.querySelectorAll(selector)].map(it => it.textContent);
  return { plan: texts(".setting"), slides: texts(".slides .used span"), tally: texts(".tally")[0] };
});

// Where an element is on the screen, however that's zoomed.
const boxOf = (tab, selector) => tab.run(selector => {
  const { x, y, width, height } = document.querySelector(selector).getBoundingClientRect();
  const { offsetLeft, offsetTop, scale } = visualViewport;
  return { x: (x - offsetLeft) * scale, y: (y - offsetTop) * scale, width: width * scale, height: height * scale };
}, selector);

// The table's drawing is 12 units across, and its gates are 5.35 from the middle.
async function onTable(tab, x, y) {
  const box = await boxOf(tab, ".tabletop");
  return { x: box.x + box.width * (0.5 + x / 12), y: box.y + box.height * (0.5 + y / 12) };
}

// The points are on the screen, but DevTools takes them in the page's pixels, which grow with the zoom.
async function touch(tab, type, points) {
  const scale = await zoom(tab);
  const touchPoints = points.map(({ x, y }, id) => ({ x: x / scale, y: y / scale, id }));
  await tab.send("Input.dispatchTouchEvent", { type, touchPoints });
  for (let frame = 0; frame < 3; frame++) await tab.run(() => new Promise(requestAnimationFrame));
}

async function move(tab, from, to) {
  for (let step = 1; step <= 10; step++) {
    const between = (a, b) => a + ((b - a) * step) / 10;
    await touch(tab, "touchMove", from.map((it, i) => ({ x: between(it.x, to[i].x), y: between(it.y, to[i].y) })));
  }
}

// The pause keeps the screen from coasting.
async function lift(tab) {
  await sleep(150);
  await touch(tab, "touchEnd", []);
}

// Two fingers come down in turn, either side of the table's middle, and go from one gap to another.
async function pinch(tab, fromGap, toGap) {
  const { x, y } = await onTable(tab, 0, 0);
  const [from, to] = [fromGap, toGap].map(gap => [{ x: x - gap / 2, y }, { x: x + gap / 2, y }]);
  await touch(tab, "touchStart", from.slice(0, 1));
  await touch(tab, "touchStart", from);
  await move(tab, from, to);
  await lift(tab);
}

async function zoomingInDuringASlideIsNoTrap() {
  const tab = await openPhone();
  await tab.press("s");
  for (const gap of [340, 200]) await pinch(tab, 80, gap);
  assert((await zoom(tab)) >= 3);
  await tab.until(() => document.querySelector(".tally").textContent === "20 of 59 match");

  for (const gap of [340, 340]) await pinch(tab, gap, 40);
  assert.equal(await zoom(tab), 1);
  for (const selector of [".tabletop", ".actions .primary"]) {
    const box = await boxOf(tab, selector);
    assert(box.y >= 0 && box.y + box.height <= screen.height, `${selector} is out of view`);
  }

  const settled = { plan: firstPlan, slides: ["6 o'clock, straight, gentle, clockwise"], tally: "20 of 59 match" };
  assert.deepEqual(await shown(tab), settled);

  const betweenGates = (await onTable(tab, 5.35, 0)).x - (await onTable(tab, -5.35, 0)).x;
  await pinch(tab, betweenGates, 30);
  assert.deepEqual(await shown(tab), settled);

  await pinch(tab, 80, 260);
  assert((await zoom(tab)) > 1.5);
  assert.deepEqual(await shown(tab), settled);
  await tab.close();
}

async function aPinchZoomsInAndOutAtAnyTime() {
  const times = {
    "lining up": tab => tab.press("eddw"),
    "with no slides left": tab => tab.press("sfsfsf"),
    "after a win": tab => tab.press(firstPassKeys + "sf"),
    "during a showing": tab => tab.click("Show me"),
    "in free play": tab => tab.click("Free play"),
  };

  for (const [time, reach] of Object.entries(times)) {
    const tab = await openPhone();
    await reach(tab);
    const before = await shown(tab);
    await pinch(tab, 80, 280);
    assert((await zoom(tab)) > 1.5, `it doesn't zoom in ${time}`);
    await pinch(tab, 340, 40);
    assert.equal(await zoom(tab), 1, `it doesn't zoom out ${time}`);
    assert.deepEqual(await shown(tab), before);
    await tab.close();
  }
}

// Whatever is drawn on or over the table, and not just its middle, has to let a pinch through.
async function nothingStopsAPinch() {
  const tab = await openPhone();
  await tab.click("Puzzles");
  const stoppers = await tab.run(async () => {
    // This puts up the shield against a double tap.
    document.querySelector("dialog").dispatchEvent(new PointerEvent("pointerup"));
    await new Promise(requestAnimationFrame);
    const allows = it => /auto|manipulation|pinch-zoom/.test(getComputedStyle(it).touchAction);
    return [...document.querySelectorAll(":not(input)")].filter(it => !allows(it)).map(it => it.classList[0]);
  });

  assert.deepEqual(stoppers, []);
  await tab.close();
}

async function itZoomsHoweverTheFingersLand() {
  for (const [first, dragged, second] of [
    [[0, 5.35], [0, 2], [0, -1]], // The first finger has already thrown the magnet.
    [[3, 4], [3, 4], [5.9, 5.9]], // The second is beside the table.
    [[5.9, 5.9], [5.9, 5.9], [3, 4]], // The first is.
  ]) {
    const tab = await openPhone();
    await tab.press("e");
    const before = await shown(tab);
    const [start, held, other] = await Promise.all([first, dragged, second].map(it => onTable(tab, ...it)));
    await touch(tab, "touchStart", [start]);
    await move(tab, [start], [held]);
    await touch(tab, "touchStart", [held, other]);
    const away = (it, from) => ({ x: it.x, y: it.y + Math.sign(it.y - from.y) * 130 });
    await move(tab, [held, other], [away(held, other), away(other, held)]);
    await lift(tab);
    assert((await zoom(tab)) > 1.5, `it doesn't zoom from ${first} and ${second}`);
    assert.deepEqual(await shown(tab), before);
    await tab.close();
  }
}

async function oneFingerStillSlidesWhenZoomed() {
  const tab = await openPhone();
  await pinch(tab, 100, 160);
  const scale = await zoom(tab);
  assert(scale > 1 && scale < 1.5, `the zoom is ${scale}`);

  // From 12 o'clock, a point 5.35 ahead and 0.47 to the left is 5 degrees off.
  const [from, to] = [await onTable(tab, 0, -5.35), await onTable(tab, 0.47, 0)];
  await touch(tab, "touchStart", [from]);
  await move(tab, [from], [to]);
  await lift(tab);
  assert.deepEqual((await shown(tab)).slides, ["12 o'clock, 5° left, gentle, clockwise"]);
  await tab.close();
}

await runChecks([
  zoomingInDuringASlideIsNoTrap,
  aPinchZoomsInAndOutAtAnyTime,
  nothingStopsAPinch,
  itZoomsHoweverTheFingersLand,
  oneFingerStillSlidesWhenZoomed,
]);
