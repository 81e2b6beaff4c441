// Every screen at its most crowded, and what can be wrong with its layout.
import { openSave, plateOf, press, roundOf, see, teaRound } from "./game.mjs";

const counts = [2, 3, 5, 6, 8];
const bursts = [12, 15, 16, 18, 20, 24, 30, 36];
const charger = played => roundOf("charger", 41, counts, { bursts, counts, ...played });
const stopped = speed => ({ speed, is_stopped: true });
const trophy = { level: "dinner", plate: { ...plateOf(88, [3, 4, 7, 9]), ware: "rose" }, bursts: 12 };
const trophies = [...Array(200).fill(trophy), { ...trophy, has_seal: true }, "damaged"];

const undecided = roundOf("charger", 116, [3, 6, 9, 11, 16], {
  bursts: [16],
  counts: [3, 6, null, null, 16],
});

const appraisal = teaRound({ bursts: [12, 14, 28], counts: [3, 4, 7] });
appraisal.puzzle.lamp = [12, 14, 23, 25, 27, 28, 33, 34];

// Each has a save, the buttons that lead to it, and some words that it shows.
const screens = {
  "the lesson": [{}, [], "Spin a mystery plate"],
  "a fresh plate": [{ round: teaRound() }, [], "Fire a burst"],
  "a tea plate": [{ round: teaRound({ bursts: [24, 18, 13], counts: [3, 4, 7] }) }, [], "Watch again"],
  "a charger": [{ round: charger({ speed: 103 }) }, [], "Watch again"],
  "a long forecast": [{ round: undecided }, ["Slower flashes"], "Fire a burst"],
  "an appraisal": [{ round: appraisal }, [], "No bursts left"],
  "the question": [{ round: charger() }, ["New plate"], "Leave it"],
  "a win": [{ round: { ...teaRound(stopped(30)), counts: [3, 4, 7] } }, [], "Spin another"],
  "a loss": [{ round: charger(stopped(103)) }, [], "Spin another"],
  "an empty cabinet": [{}, ["Cabinet"], "Go to the wheel"],
  "a full cabinet": [{ trophies }, ["Cabinet"], "Dismiss"],
};

export async function forEachScreen(tab, look) {
  for (const [name, [save, buttons, words]] of Object.entries(screens)) {
    await openSave(tab, save);
    for (const button of buttons) await press(tab, button);
    await see(tab, "button", words);
    await look(name);
  }
}

// This runs in the page.
export function layoutFaults() {
  const faults = new Set();
  const boxes = "html, dialog, button, li, td, [role=tablist], :has(> table), "
    + ".segmented, .dial, .brake, .damage";
  for (const box of document.querySelectorAll(boxes)) {
    const isClipped = box.matches("button, td") && box.scrollHeight > box.clientHeight;
    if (box.scrollWidth > box.clientWidth || isClipped) {
      faults.add(`${box.localName}.${box.className} overflows`);
    }
  }

  const numbers = [];
  const texts = document.createTreeWalker(document.body, NodeFilter.SHOW_TEXT);
  while (texts.nextNode()) {
    const { data, parentElement } = texts.currentNode;
    const style = getComputedStyle(parentElement);
    const isShown = parentElement.checkVisibility({ visibilityProperty: true })
      && !parentElement.closest(".sr-only");
    if (!isShown || data.trim() === "") continue;

    const range = new Range();
    range.selectNode(texts.currentNode);
    const { left, right, top } = range.getBoundingClientRect();
    if (left < 0 || right > document.documentElement.clientWidth) faults.add(`"${data}" is cut off`);
    if (!/^\d+$/.test(data)) continue;

    // Two numbers on a line are at least a space apart.
    const space = parseFloat(style.fontSize) / 4;
    const isCrowded = numbers.some(other => {
      return Math.abs(other.top - top) < space && other.right + space > left && other.left < right;
    });
    if (isCrowded) faults.add(`numbers touch in .${parentElement.closest("div").className}`);
    numbers.push({ left, right, top });
  }

  return [...faults];
}
