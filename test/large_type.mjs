#!/usr/bin/env node
// The page can be read and used with the browser's font size from 16 to 24.
import assert from "node:assert/strict";
import { test } from "node:test";
import { withBrowser } from "./lib/chromium.mjs";
import { openSave, press, roundOf, see } from "./lib/game.mjs";
import { forEachScreen, layoutFaults } from "./lib/layout.mjs";

const fontSizes = [16, 20, 24];

function chargerFaults() {
  const faults = [];
  const page = document.documentElement;
  if (page.scrollWidth > page.clientWidth) faults.push("the page scrolls sideways");

  const levels = [...document.querySelectorAll("[aria-label^=Level] button")];
  const pressable = levels.filter(button => {
    button.scrollIntoView({ block: "center" });
    const { left, right, top, height } = button.getBoundingClientRect();
    return [left + 2, right - 2].every(x => document.elementFromPoint(x, top + height / 2) === button);
  });
  if (pressable.length !== 4) faults.push(`${pressable.length} levels can be pressed`);

  const spilled = [...document.querySelectorAll(".chart label")].filter(cell => {
    const range = new Range();
    range.selectNode([...cell.childNodes].findLast(node => node.nodeType === Node.TEXT_NODE));
    const [number, box] = [range.getBoundingClientRect(), cell.getBoundingClientRect()];
    return number.left < box.left || number.right > box.right;
  });
  if (spilled.length > 0) faults.push(`${spilled.length} speeds spill out of their cells`);
  return faults;
}

test("a charger's round fits a phone", () => withBrowser(async browser => {
  const tab = await browser.newTab();
  await openSave(tab, { round: roundOf("charger", 43, [2, 4, 9, 11, 13], { bursts: [12, 20] }) });
  await see(tab, ".chart label", "119");
  const faults = [];
  for (const size of fontSizes) {
    for (const width of [320, 360, 390]) {
      await tab.setFontSize(size);
      await tab.resize(width);
      faults.push(...(await tab.run(chargerFaults)).map(fault => `${size} at ${width}: ${fault}`));
    }
  }

  assert.deepEqual(faults, []);
}));

test("the lesson's paragraphs grow with the font size", () => withBrowser(async browser => {
  const tab = await browser.newTab();
  await tab.resize(390);
  await tab.visit();
  await press(tab, "The trick");
  const shown = [];
  for (const size of fontSizes) {
    await tab.setFontSize(size);
    shown.push(await tab.run(() => getComputedStyle(document.querySelector(".lesson > p")).fontSize));
  }

  assert.deepEqual(shown, ["15px", "18.75px", "22.5px"]);
}));

// These are the narrowest widths of each layout, in rem, and some phones', in pixels.
const widthsAt = size => [320, 360, 390, ...[20, 24, 36, 38, 56, 68, 75].map(rem => rem * size)];

test("every screen fits, with its numbers apart", () => withBrowser(async browser => {
  const tab = await browser.newTab();
  await tab.setPreferences({ "prefers-reduced-motion": "reduce" });
  const faults = [];
  await forEachScreen(tab, async screen => {
    for (const size of fontSizes) {
      await tab.setFontSize(size);
      for (const width of new Set(widthsAt(size))) {
        await tab.resize(width);
        const found = await tab.run(layoutFaults);
        faults.push(...found.map(fault => `${screen}, ${size} at ${width}: ${fault}`));
      }
    }
  });

  assert.deepEqual(faults, []);
}));

test("every paragraph, heading and button grows in proportion", () => withBrowser(async browser => {
  const tab = await browser.newTab();
  await tab.resize(1920);
  await forEachScreen(tab, async screen => {
    const shown = [];
    for (const size of [16, 24]) {
      await tab.setFontSize(size);
      shown.push(await tab.run(size => {
        return [...document.querySelectorAll("p, h1, h2, h3, li, button, select")].map(each => {
          return (parseFloat(getComputedStyle(each).fontSize) / size).toFixed(2);
        });
      }, size));
    }

    assert.deepEqual(shown[1], shown[0], screen);
  });
}));
