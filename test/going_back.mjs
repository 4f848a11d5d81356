#!/usr/bin/env node
// Checks a page that the browser has kept as it was, and returns to on Back.
import { openTab, runChecks } from "./support/chromium.mjs";

async function backFindsTheShowingEnded() {
  const tab = await openTab();
  await tab.click("Show me");
  await tab.until(() => document.querySelector(".show-me button").textContent === "Done");
  await tab.visit("/?puzzle=rings-344-579");
  await tab.until(() => document.querySelector(".goal h2")?.textContent === "A friend's puzzle");
  await tab.back();
  await tab.until(() => document.querySelector(".tally")?.textContent === "19 of 59 match");
}

await runChecks([backFindsTheShowingEnded]);
