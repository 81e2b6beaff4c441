#!/usr/bin/env node
// What the page has shown for two seconds outlasts a killed browser.
import { test } from "node:test";
import { setTimeout as sleep } from "node:timers/promises";
import { withBrowser } from "./lib/chromium.mjs";
import { countTeaPlate, fireAt, openSave, press, see, teaRound, twoPlates } from "./lib/game.mjs";

async function killAndReopen(browser) {
  await sleep(2000);
  await browser.kill();
  browser.start();
  const tab = await browser.newTab();
  await tab.visit();
  return tab;
}

// With `isOnDisk`, the save is from an earlier visit. Otherwise the kill takes all of local storage.
async function startFrom(browser, save, isOnDisk) {
  let tab = await browser.newTab();
  await openSave(tab, save);
  if (!isOnDisk) return tab;

  await browser.quit();
  browser.start();
  tab = await browser.newTab();
  await tab.visit();
  return tab;
}

for (const [trophies, isOnDisk, totals] of [
  [twoPlates, true, "3 plates, 9 stars, 0 seals"],
  [[], false, "1 plate, 3 stars, 0 seals"],
]) {
  test(`a win comes back by itself, and only once: ${totals}`, () => withBrowser(async browser => {
    let tab = await startFrom(browser, { round: teaRound(), trophies }, isOnDisk);
    for (const rate of [20, 21]) await fireAt(tab, rate);
    await countTeaPlate(tab);
    await press(tab, "Speed 30");
    await press(tab, "Stop the wheel");

    tab = await killAndReopen(browser);
    for (let visit = 0; visit < 2; visit++) {
      await see(tab, "h2", "Solved in 2 bursts");
      await press(tab, "Cabinet");
      await see(tab, ".totals", totals);
      await tab.visit();
    }
  }));
}
