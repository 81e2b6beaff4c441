#!/usr/bin/env node
// The pictures come back by themselves when the browser restarts its graphics.
import { test } from "node:test";
import { withBrowser } from "./lib/chromium.mjs";
import { fireAt, openSave, press, see, teaRound, twoPlates } from "./lib/game.mjs";

// Only an accelerated canvas is lost, and these give one without a GPU.
const accelerated = [
  "--use-angle=swiftshader",
  "--enable-unsafe-swiftshader",
  "--ignore-gpu-blocklist",
  "--enable-gpu-rasterization",
];

// A few pixels of each canvas. They're read from a copy, since reading the canvas itself would move
// it off the GPU.
function thumbnails() {
  return [...document.querySelectorAll("canvas")].map(canvas => {
    const pen = new OffscreenCanvas(48, 48).getContext("2d", { willReadFrequently: true });
    pen.drawImage(canvas, 0, 0, 48, 48);
    return [...pen.getImageData(0, 0, 48, 48).data];
  });
}

async function restartKeepsPictures(browser, tab, count) {
  await tab.until(`count => {
    window.before = (${thumbnails})();
    return before.length === count && before.every(pixels => pixels.some(value => value > 0));
  }`, count);

  await tab.run(() => {
    window.lost = 0;
    for (const canvas of document.querySelectorAll("canvas")) canvas.oncontextlost = () => lost++;
  });
  await browser.send("Browser.crashGpuProcess");
  await tab.until(count => lost === count, count);

  await tab.until(`() => JSON.stringify((${thumbnails})()) === JSON.stringify(before)`);
}

test("a held burst comes back, and costs nothing", () => withBrowser(async browser => {
  const tab = await browser.newTab();
  await openSave(tab, { round: teaRound() });
  await fireAt(tab, 24);
  await tab.until(() => document.querySelector(".caption").innerText.includes("Last flash, held"));
  await restartKeepsPictures(browser, tab, 1);
  await see(tab, ".brake strong", "1 burst");
}, accelerated));

// With less motion every picture is still, so none is mended by its next frame.
const stopped = speed => teaRound({ bursts: [20, 21], counts: [3, 4, 7], speed, is_stopped: true });

for (const [name, screen, round, pictures] of [
  ["the lesson", "The trick", teaRound(), 1],
  ["a plate with the lamp off", "Play", teaRound(), 1],
  ["a debrief's plate at rest", "Play", stopped(30), 1],
  ["a debrief's two plates", "Play", stopped(42), 2],
  ["the cabinet", "Cabinet", teaRound(), 2],
]) {
  test(`each restart leaves ${name} as before`, () => withBrowser(async browser => {
    const tab = await browser.newTab();
    await tab.setPreferences({ "prefers-reduced-motion": "reduce" });
    await openSave(tab, { round, trophies: twoPlates });
    await press(tab, screen);
    await see(tab, "[role=tab][aria-selected=true]", screen);
    for (let restart = 0; restart < 2; restart++) await restartKeepsPictures(browser, tab, pictures);
  }, accelerated));
}
