# Reviews

## 2027-01-08, after respins (df5f1ec)

**No bug was found.** All of this was tried on the released site, in headless Chromium only.

- 601 random rounds at 1280 and 320 pixels wide, on every level and of both kinds, with 309 respins and with miscounts and reloads on the way. The deals, notebook, chart, verdict, debrief and cabinet all matched a separate model of README.md's rules.
- 1,120 more respins of three plates. Each allowed speed came up, and the old one never did.
- One burst with frames from 4 to 300 ms apart, which drew the same 46 flashes each time.
- Double presses, the keyboard, the Back button, short screens, and a cabinet of 10,000 plates.
- Two tabs stopping or respinning at once, and one stopping while the other asked about leaving.
- Storage that's full, blocked or cleared, and a save that's cut short, or damaged in one part.

### For the owner to decide

1. **A killed browser can lose a plate that was just won.** I won a round, killed Chromium two seconds later, and opened it again. The cabinet was empty, with no warning. Browsers write local storage late, so this isn't counted as a bug, but Stet has a safer place to save (`stet doc PAGES.Saving`).
2. **Some respins aren't secret, and give seals for nothing** (README.md's second open question). Take a saucer appraisal at speed 15, with counts 1, 3 and 6, and the lamp 18, 19, 24, 28, 29, 32, 34, 36. Its respins go 23, 15, 23 and so on, and bursts at 18 and 24 prove it every time. Four rounds gave four seals. A saucer at 19, with counts 1, 4 and 8 and the lamp 12, 16, 18, 23, 25, 29, 32, 35, can't be respun at all, and the page says so.
3. **A respin often leaves out speeds that the ticket asks for** (the first open question), and the player isn't told. A tea appraisal at 30, with counts 3, 4 and 7 and the lamp 12, 14, 23, 25, 27, 28, 33, 34, drew only 10 of its 39. An ordinary charger can lose more than the 9 in README.md's sample: one at 60, with counts 3, 6, 9, 12 and 15, lost 15 of its 79. By the model that's the worst case, every charger loses at least one, and no other ordinary plate loses any.
4. **A save that's cut short empties the cabinet without a word.** With its last nine characters gone, a save with two plates opened as "0 plates". As README.md says, the old text is kept in `progress.unread`, but the page doesn't mention it or offer it back. A single plate that can't be read goes silently too.
