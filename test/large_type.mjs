#!/usr/bin/env node
// The page can be read and used with the browser's font size from 16 to 24.
import assert from "node:assert/strict";
import { test } from "node:test";
import { withBrowser } from "./lib/chromium.mjs";
import { openSave, press, roundOf, see } from "./lib/game.mjs";

const fontSizes = [16, 20, 24];

function chargerFaults() {
  const faults = [];
  const page = document.documentElement;
  if (page.scrollWidth > page.clientWidth) faults.push("the page scrolls sideways");

  const levels = [...document.querySelectorAll("[aria-label^=Level] button")];
  const pressable = levels.filter(button => {
    button.scrollIntoView({ block: "center" });
    const { left, right, top, height } = button.getBoundingClientRect();
    return [left + 2, right - 2].every(x => document.elementFromPoint(x, top + height / 2) === button);
  });
  if (pressable.length !== 4) faults.push(`${pressable.length} levels can be pressed`);

  const spilled = [...document.querySelectorAll(".chart label")].filter(cell => {
    const range = new Range();
    range.selectNode([...cell.childNodes].findLast(node => node.nodeType === Node.TEXT_NODE));
    const [number, box] = [range.getBoundingClientRect(), cell.getBoundingClientRect()];
    return number.left < box.left || number.right > box.right;
  });
  if (spilled.length > 0) faults.push(`${spilled.length} speeds spill out of their cells`);
  return faults;
}

test("a charger's round fits a phone", () => withBrowser(async browser => {
  const tab = await browser.newTab();
  await openSave(tab, { round: roundOf("charger", 43, [2, 4, 9, 11, 13], { bursts: [12, 20] }) });
  await see(tab, ".chart label", "119");
  const faults = [];
  for (const size of fontSizes) {
    for (const width of [320, 360, 390]) {
      await tab.setFontSize(size);
      await tab.resize(width);
      faults.push(...(await tab.run(chargerFaults)).map(fault => `${size} at ${width}: ${fault}`));
    }
  }

  assert.deepEqual(faults, []);
}));

test("the lesson's paragraphs grow with the font size", () => withBrowser(async browser => {
  const tab = await browser.newTab();
  await tab.resize(390);
  await tab.visit();
  await press(tab, "The trick");
  const shown = [];
  for (const size of fontSizes) {
    await tab.setFontSize(size);
    shown.push(await tab.run(() => getComputedStyle(document.querySelector(".lesson > p")).fontSize));
  }

  assert.deepEqual(shown, ["15px", "18.75px", "22.5px"]);
}));
