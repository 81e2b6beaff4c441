#!/usr/bin/env node
// The player's marks still show in a high-contrast theme, where the browser replaces the colors.
import assert from "node:assert/strict";
import { test } from "node:test";
import { withBrowser } from "./lib/chromium.mjs";
import { countTeaPlate, fireAt, openSave, press, see, teaRound } from "./lib/game.mjs";
import { forEachScreen, layoutFaults } from "./lib/layout.mjs";

async function openTheme(browser, theme) {
  const tab = await browser.newTab();
  await tab.resize(390, 2600);
  await tab.setPreferences({
    "forced-colors": "active",
    "prefers-color-scheme": theme,
    "prefers-reduced-motion": "reduce",
  });
  return tab;
}

// The matches that have a color, at one point, that's far from the page's background.
async function markedAmong(tab, selector, pointOf) {
  await tab.until(() => document.getAnimations().length === 0);
  const { data } = await tab.send("Page.captureScreenshot");
  return tab.run(`async (selector, data) => {
    const bytes = Uint8Array.from(atob(data), char => char.charCodeAt(0));
    const picture = await createImageBitmap(new Blob([bytes]));
    const pen = new OffscreenCanvas(picture.width, picture.height).getContext("2d");
    pen.drawImage(picture, 0, 0);
    const greenAt = (x, y) => pen.getImageData(x, y, 1, 1).data[1];
    return [...document.querySelectorAll(selector)].filter(each => {
      const point = (${pointOf})(each.getBoundingClientRect());
      return each.checkVisibility() && Math.abs(greenAt(...point) - greenAt(1, 1)) > 100;
    }).map(each => each.textContent);
  }`, selector, data);
}

function textsOf(tab, selector) {
  return tab.run(selector => {
    const shown = [...document.querySelectorAll(selector)].filter(each => each.checkVisibility());
    return shown.map(each => each.textContent);
  }, selector);
}

const nearTop = box => [box.x + box.width / 2, box.y + 3];
const onTop = box => [box.x + box.width / 2, Math.round(box.y)];
const middle = box => [box.x + box.width / 2, box.y + box.height / 2];
const below = box => [box.x, box.y + 19];

for (const theme of ["dark", "light"]) {
  test(`the named speed and the fired rates are marked, in a ${theme} theme`, () => {
    return withBrowser(async browser => {
      const tab = await openTheme(browser, theme);
      await openSave(tab, { round: teaRound() });
      for (const rate of [24, 18]) await fireAt(tab, rate);
      await countTeaPlate(tab);
      await press(tab, "Speed 42");
      await see(tab, ".chart label:has(:checked)", "42");

      const left = await tab.run(() => {
        return [...document.querySelectorAll(".chart label")]
          .filter(cell => getComputedStyle(cell).textDecorationLine === "none")
          .map(cell => cell.textContent);
      });
      assert.deepEqual(left, ["30", "42"]);
      assert.deepEqual(await markedAmong(tab, ".chart label", nearTop), ["42"]);
      assert.deepEqual(await markedAmong(tab, ".notches span", below), ["18", "24"]);
      assert.deepEqual(await tab.run(layoutFaults), []);

      await tab.setFontSize(24);
      await tab.resize(320);
      assert.deepEqual(await tab.run(layoutFaults), []);
    });
  });

  test(`every screen keeps each of its marks, in a ${theme} theme`, () => {
    return withBrowser(async browser => {
      const tab = await openTheme(browser, theme);
      const faults = [];
      await forEachScreen(tab, async screen => {
        faults.push(...(await tab.run(layoutFaults)).map(fault => `${screen}: ${fault}`));
        if (screen === "the question") return;  // Its backdrop dims the marks.

        for (const [all, marked, pointOf] of [
          [".chart label", ".chart label:has(:checked)", nearTop],
          ["[aria-pressed]", "[aria-pressed=true]", nearTop],
          [".notches span", ".notches .tried", below],
          [".group", ".group", onTop],
          [".stars svg", ".earned svg", middle],
        ]) {
          const [found, wanted] = [await markedAmong(tab, all, pointOf), await textsOf(tab, marked)];
          if (JSON.stringify(found) !== JSON.stringify(wanted)) faults.push(`${screen}: ${marked}`);
        }
      });

      assert.deepEqual(faults, []);
    });
  });
}
