// Saves and steps for the scripts to use.
const motifs = ["tulip", "fish", "swallow", "blossom", "fan"];

export function plateOf(speed, counts) {
  return { speed, bands: counts.map((count, i) => ({ motif: motifs[i], count })), ware: "delft" };
}

export function roundOf(level, speed, counts, played = {}) {
  const puzzle = { level, plate: plateOf(speed, counts) };
  return { puzzle, bursts: [], counts: counts.map(() => null), is_stopped: false, ...played };
}

export const teaRound = played => roundOf("tea", 30, [3, 4, 7], played);

export const twoPlates = [22, 23].map(speed => {
  return { level: "tea", plate: plateOf(speed, [3, 4, 7]), bursts: 2, has_seal: false };
});

// Opens the page on a save in the place where its first versions kept one.
export async function openSave(tab, save) {
  const text = typeof save === "string" ? save : JSON.stringify({ is_helped: true, ...save });
  await tab.visit("/blank");
  await tab.run(text => { localStorage.clear(); localStorage.setItem("progress", text) }, text);
  await tab.visit();
  await see(tab, "h1", "Flashes on the Wheel");
}

export function see(tab, selector, text) {
  return tab.until((selector, text) => {
    return [...document.querySelectorAll(selector)].some(each => each.innerText.trim() === text);
  }, selector, text);
}

export function press(tab, name) {
  return tab.until(name => {
    const control = [...document.querySelectorAll("button:enabled, input")].find(each => {
      const label = each.ariaLabel ?? (each.labels[0] ?? each).innerText.trim();
      return each.checkVisibility() && label === name;
    });
    control?.click();
    return control !== undefined;
  }, name);
}

export function choose(tab, name, value) {
  return tab.until((name, value) => {
    const field = document.querySelector(`[aria-label="${name}"]`);
    if (!field) return false;
    field.value = value;
    for (const type of ["input", "change"]) field.dispatchEvent(new Event(type, { bubbles: true }));
    return true;
  }, name, value);
}

// This is for a lamp that has every rate.
export async function fireAt(tab, rate) {
  await choose(tab, "Flash rate", rate - 12);
  await see(tab, ".readout strong", `${rate}`);
  await press(tab, "Fire a burst");
  await see(tab, ".caption strong", `Burst at ${rate}`);
}

export async function countTeaPlate(tab) {
  for (const [band, count] of [["tulips", 3], ["fish", 4], ["swallows", 7]]) {
    await choose(tab, `Count of ${band}`, count);
  }
}
