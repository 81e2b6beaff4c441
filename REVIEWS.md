# Reviews

## 2027-01-08, after respins (df5f1ec)

**No bug was found.** All of this was tried on the released site, in headless Chromium only.

- 601 random rounds at 1280 and 320 pixels wide, on every level and of both kinds, with 309 respins and with miscounts and reloads on the way. The deals, notebook, chart, verdict, debrief and cabinet all matched a separate model of README.md's rules.
- 1,120 more respins of three plates. Each allowed speed came up, and the old one never did.
- One burst with frames from 4 to 300 ms apart, which drew the same 46 flashes each time.
- Double presses, the keyboard, the Back button, short screens, and a cabinet of 10,000 plates.
- Two tabs stopping or respinning at once, and one stopping while the other asked about leaving.
- Storage that's full, blocked or cleared, and a save that's cut short, or damaged in one part.

### For the owner to decide

1. **A killed browser can lose a plate that was just won.** I won a round, killed Chromium two seconds later, and opened it again. The cabinet was empty, with no warning. Browsers write local storage late, so this isn't counted as a bug, but Stet has a safer place to save (`stet doc PAGES.Saving`).
2. **Some respins aren't secret, and give seals for nothing** (README.md's second open question). Take a saucer appraisal at speed 15, with counts 1, 3 and 6, and the lamp 18, 19, 24, 28, 29, 32, 34, 36. Its respins go 23, 15, 23 and so on, and bursts at 18 and 24 prove it every time. Four rounds gave four seals. A saucer at 19, with counts 1, 4 and 8 and the lamp 12, 16, 18, 23, 25, 29, 32, 35, can't be respun at all, and the page says so.
3. **A respin often leaves out speeds that the ticket asks for** (the first open question), and the player isn't told. A tea appraisal at 30, with counts 3, 4 and 7 and the lamp 12, 14, 23, 25, 27, 28, 33, 34, drew only 10 of its 39. An ordinary charger can lose more than the 9 in README.md's sample: one at 60, with counts 3, 6, 9, 12 and 15, lost 15 of its 79. By the model that's the worst case, every charger loses at least one, and no other ordinary plate loses any.
4. **A save that's cut short empties the cabinet without a word.** With its last nine characters gone, a save with two plates opened as "0 plates". As README.md says, the old text is kept in `progress.unread`, but the page doesn't mention it or offer it back. A single plate that can't be read goes silently too.

## 2027-01-08, a second look (55609d5)

**One small bug was found,** and it loses no saved work. This review looked where the one above didn't, again on the released site and in headless Chromium only. These all went right:

- Every screen by touch, at 27 widths from 320 to 1920 pixels, and a quick double tap on "Spin another" or "Respin this plate".
- A cabinet and a half-played charger saved by the first finished version (a3f1bb6), and then opened by this one, from a subfolder.
- Going back to the page after another tab had dealt, with the browser's page cache and without. No old answer was written on the new plate.
- Leaving the screen during a burst or the run-down, and freezing the tab during a burst.
- The dial as the lamp changes between 25 rates and eight, a round of all 25 bursts, and a notebook whose bands another tab replaces.
- 450 changes of screen and three minutes of "The trick", in which memory leveled off at 4 MB. With the processor slowed six times, the slowest of 40 charger appraisals was dealt in 0.35 s.

### Bugs

1. **The plate vanishes when the browser restarts its graphics,** as it does after a graphics driver's reset.
   - **Input.** Start Chromium with an accelerated canvas. Without a GPU, that takes `--use-angle=swiftshader --enable-unsafe-swiftshader --ignore-gpu-blocklist --enable-gpu-rasterization`. On a tea plate at speed 30, with counts 3, 4 and 7, fire at 24 and let the burst end. Then restart the graphics process, by DevTools' `Browser.crashGpuProcess`.
   - **The right answer.** The four frozen fish show again once the browser has recovered. README.md says that "the last flash is held so that it can be counted".
   - **What it did.** The rest of the page came back, but the wheel was an empty circle, and still was 30 seconds later. Its caption said "Last flash, held", and the fish's card said "count them all". The cabinet's plates and the debrief's plate at rest went blank in the same way. "Watch again" brought the burst back.

### For the owner to decide

1. **A few chargers can't be settled within three bursts** (README.md's "three stars aren't promised"), and the player isn't told. Take an ordinary charger at speed 43, with counts 2, 4, 9, 11 and 13. For each of its lamp's 56 sets of three rates, the debrief said "Your bursts didn't settle the plate". By a separate model of every ordinary plate, that's 23 of the 193,875 chargers, which each need four. Every plate on the other levels can be settled in two.
2. **In a high-contrast theme, the named speed is hard to find.** With forced colors on, it loses its gold cell and is only in bold, among up to 80 numbers. The dial's dots for the rates already fired don't show at all.
3. **Large type makes a narrow page scroll sideways.** With the browser's font size set to 24, a charger's round is 66 pixels too wide for a 390-pixel window. It fits at 540.
