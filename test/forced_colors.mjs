#!/usr/bin/env node
// The player's marks still show in a high-contrast theme, where the browser replaces the colors.
import assert from "node:assert/strict";
import { test } from "node:test";
import { withBrowser } from "./lib/chromium.mjs";
import { countTeaPlate, fireAt, openSave, press, see, teaRound } from "./lib/game.mjs";
import { layoutFaults } from "./lib/layout.mjs";

async function openTheme(browser, theme) {
  const tab = await browser.newTab();
  await tab.resize(390);
  await tab.setPreferences({
    "forced-colors": "active",
    "prefers-color-scheme": theme,
    "prefers-reduced-motion": "reduce",
  });
  return tab;
}

// The matches that have a color, at one point, that's far from the page's background.
async function markedAmong(tab, selector, pointOf) {
  await tab.run(selector => {
    document.querySelector(selector).scrollIntoView({ block: "center" });
    return Promise.all(document.getAnimations().map(each => each.finished));
  }, selector);

  const { data } = await tab.send("Page.captureScreenshot");
  return tab.run(`async (selector, data) => {
    const bytes = Uint8Array.from(atob(data), char => char.charCodeAt(0));
    const picture = await createImageBitmap(new Blob([bytes]));
    const pen = new OffscreenCanvas(picture.width, picture.height).getContext("2d");
    pen.drawImage(picture, 0, 0);
    const greenAt = (x, y) => pen.getImageData(x, y, 1, 1).data[1];
    return [...document.querySelectorAll(selector)]
      .filter(each => Math.abs(greenAt(...(${pointOf})(each.getBoundingClientRect())) - greenAt(1, 1)) > 100)
      .map(each => each.textContent);
  }`, selector, data);
}

const filledSpeeds = tab => markedAmong(tab, ".chart label", box => [box.x + box.width / 2, box.y + 3]);
const dottedRates = tab => markedAmong(tab, ".notches span", box => [box.x, box.y + 19]);

for (const theme of ["dark", "light"]) {
  test(`the named speed and the fired rates are marked, in a ${theme} theme`, () => {
    return withBrowser(async browser => {
      const tab = await openTheme(browser, theme);
      await openSave(tab, { round: teaRound() });
      for (const rate of [24, 18]) await fireAt(tab, rate);
      await countTeaPlate(tab);
      await press(tab, "Speed 42");
      await see(tab, ".chart label:has(:checked)", "42");

      const left = await tab.run(() => {
        return [...document.querySelectorAll(".chart label")]
          .filter(cell => getComputedStyle(cell).textDecorationLine === "none")
          .map(cell => cell.textContent);
      });
      assert.deepEqual(
        [left, await filledSpeeds(tab), await dottedRates(tab), await tab.run(layoutFaults)],
        [["30", "42"], ["42"], ["18", "24"], []],
      );
    });
  });
}
