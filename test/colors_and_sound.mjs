#!/usr/bin/env node
// Checks what a page test can't observe: the colors that the style sheets give, and the notes
// that start.
import assert from "node:assert/strict";
import { setTimeout as sleep } from "node:timers/promises";
import { firstPassKeys } from "./support/answers.mjs";
import { openTab, runChecks } from "./support/chromium.mjs";

async function scuffsTurnGold() {
  const [white, gold] = ["rgb(230, 244, 255)", "rgb(255, 194, 51)"];
  const tab = await openTab();

  // There are five scuffs, each a line and an arrowhead.
  assert.deepEqual(await tab.colors(".scuff .scratch", "stroke"), Array(10).fill(white));
  await tab.press(firstPassKeys);
  await tab.until(() => document.querySelector(".message").textContent.includes("fits the scuffs"));
  assert.deepEqual(await tab.colors(".scuff .scratch", "stroke"), Array(10).fill(gold));
  assert.deepEqual(await tab.colors(".scuff .haze", "stroke"), Array(5).fill(gold));
}

async function eachDirectionHasItsOwnColor() {
  const tab = await openTab();
  await tab.click("How to play");
  await tab.until(() => document.querySelector(".rose") !== null);
  const colors = await tab.colors(".rose .head", "fill");
  assert.equal(colors.length, 8);
  assert.deepEqual([...new Set(colors)], colors);
}

async function eachMedalHasItsOwnColor() {
  const tab = await openTab();
  await tab.run(() => {
    for (const [i, medal] of ["gold", "silver", "bronze"].entries()) {
      const title = ["First Pass", "Millrace", "Stir the Hive"][i];
      const key = `medals/${title}/win`;
      localStorage.setItem(key, JSON.stringify({ medal, scored_on: "2027-01-01" }));
      dispatchEvent(new StorageEvent("storage", { key, storageArea: localStorage }));
    }
  });
  await tab.click("Puzzles");
  await tab.until(() => document.querySelectorAll(".tile .medal").length === 3);
  const [gold, silver, bronze] = ["rgb(255, 203, 69)", "rgb(211, 220, 228)", "rgb(217, 140, 82)"];
  assert.deepEqual(await tab.colors(".tile .medal", "backgroundColor"), [gold, silver, bronze]);
}

// Wins First Pass without skipping ahead, and counts the notes before the win and after it.
async function notesOfAWin(clicksOnSound) {
  const tab = await openTab();
  await tab.run(() => {
    window.notes = { swinging: 0, won: 0 };
    const start = AudioScheduledSourceNode.prototype.start;
    AudioScheduledSourceNode.prototype.start = function (...when) {
      window.notes[document.querySelector(".tally.perfect") ? "won" : "swinging"] += 1;
      start.apply(this, when);
    };
  });

  for (let i = 0; i < clicksOnSound; i++) await tab.click("Sound");
  await tab.press(firstPassKeys + "s");
  await tab.until(() => document.querySelector(".tally.perfect") !== null);

  // The winning scale takes just over half a second.
  await sleep(2000);
  return tab.run(() => window.notes);
}

async function notesStartOnlyWithSoundOn() {
  assert.deepEqual(await notesOfAWin(2), { swinging: 0, won: 0 });

  // This shows that a note would have been counted. The scale's first may come before the tally.
  const { swinging, won } = await notesOfAWin(1);
  assert(swinging > 1 && won > 0, `with Sound on, the notes were ${swinging} and ${won}`);
}

await runChecks([
  scuffsTurnGold,
  eachDirectionHasItsOwnColor,
  eachMedalHasItsOwnColor,
  notesStartOnlyWithSoundOn,
]);
