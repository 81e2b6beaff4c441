#!/usr/bin/env node
// The pictures come back by themselves when the browser restarts its graphics.
import { test } from "node:test";
import { withBrowser } from "./lib/chromium.mjs";
import { fireAt, openSave, see, teaRound } from "./lib/game.mjs";

// Only an accelerated canvas is lost, and these give one without a GPU.
const accelerated = [
  "--use-angle=swiftshader",
  "--enable-unsafe-swiftshader",
  "--ignore-gpu-blocklist",
  "--enable-gpu-rasterization",
];

// A few pixels of each canvas. They're read from a copy, since reading the canvas itself would move
// it off the GPU.
function thumbnails() {
  return [...document.querySelectorAll("canvas")].map(canvas => {
    const pen = new OffscreenCanvas(48, 48).getContext("2d", { willReadFrequently: true });
    pen.drawImage(canvas, 0, 0, 48, 48);
    return [...pen.getImageData(0, 0, 48, 48).data];
  });
}

async function restartKeepsPictures(browser, tab, count) {
  await tab.until(`count => {
    window.before = (${thumbnails})();
    return before.length === count && before.every(pixels => pixels.some(value => value > 0));
  }`, count);

  await tab.run(() => {
    window.lost = 0;
    for (const canvas of document.querySelectorAll("canvas")) canvas.oncontextlost = () => lost++;
  });
  await browser.send("Browser.crashGpuProcess");
  await tab.until(count => lost === count, count);

  await tab.until(`() => JSON.stringify((${thumbnails})()) === JSON.stringify(before)`);
}

test("a held burst comes back, and costs nothing", () => withBrowser(async browser => {
  const tab = await browser.newTab();
  await openSave(tab, { round: teaRound() });
  await fireAt(tab, 24);
  await tab.until(() => document.querySelector(".caption").innerText.includes("Last flash, held"));
  await restartKeepsPictures(browser, tab, 1);
  await see(tab, ".brake strong", "1 burst");
}, accelerated));
