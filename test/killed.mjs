#!/usr/bin/env node
// What the page has shown for two seconds outlasts a killed browser.
import { test } from "node:test";
import { setTimeout as sleep } from "node:timers/promises";
import { withBrowser } from "./lib/chromium.mjs";
import {
  choose, countTeaPlate, fireAt, openSave, press, see, teaRound, twoPlates,
} from "./lib/game.mjs";

async function killAndReopen(browser) {
  await sleep(2000);
  await browser.kill();
  browser.start();
  const tab = await browser.newTab();
  await tab.visit();
  return tab;
}

// With `isOnDisk`, the save is from an earlier visit. Otherwise the kill takes all of local storage.
async function startFrom(browser, save, isOnDisk) {
  let tab = await browser.newTab();
  await openSave(tab, save);
  if (!isOnDisk) return tab;

  await browser.quit();
  browser.start();
  tab = await browser.newTab();
  await tab.visit();
  return tab;
}

for (const [trophies, isOnDisk, totals] of [
  [twoPlates, true, "3 plates, 9 stars, 0 seals"],
  [[], false, "1 plate, 3 stars, 0 seals"],
]) {
  test(`a win comes back by itself, and only once: ${totals}`, () => withBrowser(async browser => {
    let tab = await startFrom(browser, { round: teaRound(), trophies }, isOnDisk);
    for (const rate of [20, 21]) await fireAt(tab, rate);
    await countTeaPlate(tab);
    await press(tab, "Speed 30");
    await press(tab, "Stop the wheel");

    tab = await killAndReopen(browser);
    for (let visit = 0; visit < 2; visit++) {
      await see(tab, "h2", "Solved in 2 bursts");
      await press(tab, "Cabinet");
      await see(tab, ".totals", totals);
      await tab.visit();
    }
  }));
}

// The round and the switches, in words. The dial isn't saved, so it's left out, with its forecast.
function writtenDown() {
  const texts = ".band-card strong, .notebook tr, .brake strong, .chart :has(:checked), .verdict";
  return JSON.stringify([
    [...document.querySelectorAll(texts)].map(each => each.innerText),
    [...document.querySelectorAll("select")].map(each => each.value),
    [...document.querySelectorAll(".desk .segmented [aria-pressed=true]")].map(each => each.innerText),
    document.querySelector("[role=switch]")?.checked,
  ]);
}

test("each kind of move comes back as it was shown", () => withBrowser(async browser => {
  const round = teaRound({ counts: [3, 4, null] });
  let tab = await startFrom(browser, { round, trophies: twoPlates }, true);
  for (const move of [
    () => fireAt(tab, 20),
    () => choose(tab, "Count of swallows", 7),
    () => press(tab, "Cross out for me"),
    () => press(tab, "Speed 30"),
    () => press(tab, "Stop the wheel").then(() => see(tab, "h2", "Solved in 1 burst")),
    () => press(tab, "Respin this plate"),
    () => press(tab, "Charger"),
  ]) {
    await see(tab, "[role=tab][aria-selected=true]", "Play");
    const before = await tab.run(writtenDown);
    await move();
    await tab.until(`before => (${writtenDown})() !== before`, before);
    const shown = await tab.run(writtenDown);

    tab = await killAndReopen(browser);
    await tab.until(`shown => (${writtenDown})() === shown`, shown);
  }

  await press(tab, "Cabinet");
  await see(tab, ".totals", "3 plates, 9 stars, 0 seals");
}));

test("a plate that's dealt before the save has come back doesn't replace it", () => {
  return withBrowser(async browser => {
    const round = teaRound({ bursts: [20, 21], counts: [3, 4, 7], speed: 30 });
    let tab = await startFrom(browser, { round, trophies: twoPlates }, false);
    await press(tab, "Stop the wheel");
    await sleep(2000);
    await browser.kill();
    browser.start();

    const slowDisk = await browser.newTab();
    await slowDisk.visit("/blank");
    await slowDisk.run(holdUpDatabases);
    tab = await browser.newTab();
    await tab.visit();
    await press(tab, "Play");
    await fireAt(tab, 17);
    await slowDisk.run(() => { window.isReleased = true });

    await see(tab, "h2", "Solved in 2 bursts");
    tab = await killAndReopen(browser);
    await see(tab, "h2", "Solved in 2 bursts");
    await press(tab, "Cabinet");
    await see(tab, ".totals", "3 plates, 9 stars, 0 seals");
  });
});

test("a notice of damage comes back, and so does its dismissal", () => withBrowser(async browser => {
  let tab = await startFrom(browser, JSON.stringify({ trophies: twoPlates }).slice(0, -9), false);
  await press(tab, "Play");
  tab = await killAndReopen(browser);
  await press(tab, "Dismiss");
  tab = await killAndReopen(browser);
  await see(tab, "button", "Fire a burst");
  await tab.until(() => !document.querySelector(".damage"));
}));

// Keeps every IndexedDB store busy, until `isReleased`.
async function holdUpDatabases() {
  for (const { name } of await indexedDB.databases()) {
    const opened = await new Promise(resolve => { indexedDB.open(name).onsuccess = resolve });
    const stores = [...opened.target.result.objectStoreNames];
    const store = opened.target.result.transaction(stores, "readwrite").objectStore(stores[0]);
    const hold = () => { if (!window.isReleased) store.count().onsuccess = hold };
    hold();
  }
}
