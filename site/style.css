@import "stet/look";

@palette { color: #e2b95b; gray: cool }

/* A strobe needs a dark room, so the page has no light theme. */
:root {
  --font-size: 0.9375rem;
  --font-heading: "Iowan Old Style", "Palatino Linotype", Palatino, "Liberation Serif", serif;
  --gilt: #e9c46a;
}

:root:has(.dark) {
  --card: #151c2c;
  --border: #2a3449;
  --background: #0c111d;
  --popover: #182033;
  --muted: #1a2236;
  --secondary: #232d45;
  --accent: #2f3b59;
  --muted-foreground: #a3adc0;
}

.studio {
  min-height: 100dvh;
  padding: 0 max(min(1rem, 5vw), 50vw - 38rem) 1rem;
  background: radial-gradient(circle at 28% 22rem, #1e2a45, #0c111d 38rem);
}

.masthead { display: flex; flex-wrap: wrap; align-items: center; justify-content: space-between; gap: 0.25rem 1rem; padding-block: 0.9rem }
.masthead h1 { margin: 0; color: var(--gilt); font-size: 1.7rem; font-style: italic; font-weight: 400 }
.masthead [role=tablist] { margin: 0 }
main [role=tabpanel] { margin: 0; padding: 0 }

/* The wheel and its lamp are on the left, and stay in view beside the desk. */
.bench { display: grid; grid-template-columns: repeat(2, minmax(0, 1fr)); align-items: start; gap: 1.25rem 3rem }
.stage { position: sticky; top: 0.75rem; display: grid; justify-items: center; gap: 0.7rem }
.wheel { width: 100%; height: auto; aspect-ratio: 1; border-radius: 50%; box-shadow: 0 1rem 3rem #0009 }
.stage .wheel { max-width: max(16rem, 100dvh - 14rem) }
.caption { position: absolute; top: 0; left: 0; margin: 0; color: var(--muted-foreground); font-size: 0.8rem; line-height: 1.35 }
.caption strong { display: block; color: var(--foreground) }
.fire { min-width: 8.75rem }
.segmented { flex-wrap: wrap; max-width: 100% }
.segmented button { flex: 1 0 auto }

.desk { display: grid; grid-template-columns: minmax(0, 1fr); gap: 1.1rem }
.desk :is(h2, h3, p) { margin: 0 }
.desk h2 { font: 2.1rem/1.15 var(--font-heading) }
.desk h3 { font: 1.25rem/1.2 var(--font-heading) }

.step { display: grid; grid-template-columns: minmax(0, 1fr); gap: 0.5rem }
.spread { display: flex; flex-wrap: wrap; align-items: center; justify-content: space-between; gap: 0.3rem 0.75rem }
.hint { color: var(--muted-foreground); font-size: 0.85rem }
.briefing { flex: 1 1 16rem }
.below-wheel { display: none }

.invitation { display: flex; flex-wrap: wrap; align-items: center; gap: 0.75rem 1.25rem; padding: 1rem; border: 1px solid #e9c46a55; border-radius: 1rem; background: #e9c46a0f }
.invitation p { flex: 1 1 14rem }

.lesson > p { color: #c3cad8; line-height: 1.6 }
.lesson > p strong { color: var(--foreground) }
.experiments { display: flex; flex-wrap: wrap; gap: 0.5rem }
.experiments [aria-pressed=true] { color: var(--gilt); box-shadow: inset 0 0 0 1px var(--gilt) }

.bands { margin: 0; padding: 0; list-style: none }
.bands li { display: flex; align-items: center; gap: 0.8rem; margin: 0; padding-block: 0.55rem; border-top: 1px solid var(--border) }
.bands li > div { flex: 1 }
.bands small { display: block; color: var(--muted-foreground) }

.notebook { --background: transparent }
.notebook :is(th, td) { padding: 0.25rem 0.4rem; vertical-align: middle }
.notebook :is(th, td):first-child { width: 5rem; text-align: center }
.notebook .seen { display: inline-grid; grid-template-columns: auto auto }
.notebook .pace { grid-column: 2 }

.motif { flex: none; width: var(--motif-size, 2.4rem); aspect-ratio: 1 }
.gauge { display: grid; place-items: center; border-radius: 50%; background: var(--secondary); font-size: 1.3rem }

.brake { display: flex; flex-wrap: wrap; align-items: center; justify-content: end; gap: 0.2rem 0.9rem; padding: 0.6rem 0.9rem; border: 1px solid var(--border); border-radius: 0.75rem; background: var(--card) }
.brake p { flex: 1 1 11rem }
.brake strong { display: block; color: var(--foreground) }
.brake .unseen { display: block }
.brake small { flex-basis: 100%; font-size: 0.75rem; text-align: end }

.stars { display: inline-flex; gap: 0.1em; color: #66728c; font-size: 1.15rem }
.stars .earned svg { color: var(--gilt); fill: currentColor }
h2 + .stars { font-size: 1.9rem }
.seal { display: inline-flex; color: #4a3607; font-size: 1.9rem }
.seal svg { fill: var(--gilt); stroke-width: 1.5 }
h2 + .seal { font-size: 2.8rem }
h2:focus-visible { outline: none }

.seen { display: inline-flex; flex-wrap: wrap; align-items: center; justify-content: center; gap: 0 0.3em; font-size: 0.85rem; white-space: nowrap }
.pace { font-weight: 700 }
.seen-frozen { color: #9fdcff }
.seen-doubled { color: #cdb4ff }
.seen-tripled { color: #f5a9d6 }
.seen-forward { color: #93e2a8 }
.seen-backward { color: #ffb784 }
.seen-blurred { color: #909bb0 }

@media (width < 56rem) {
  .bench { grid-template-columns: minmax(0, 36rem); justify-content: center }
  .stage { position: static }
  .caption { position: static; display: flex; gap: 0.5rem }
  .desk h2 { font-size: 1.6rem }
  .beside-wheel { display: none }
  .below-wheel { display: block }

  /* The verdict takes the focus, so below the two plates it would scroll them out of view. */
  .comparing .desk { display: contents }
  .comparing .verdict { order: -1 }
}

/* The desk is narrow on a phone, and again where it only just fits beside the wheel. */
@media (width < 38rem), (56rem <= width < 75rem) {
  .notebook :is(th, td) { padding-inline: 0.1rem; font-size: min(0.72rem, 3.1vw); text-align: center }
  .notebook :is(th, td):first-child { width: 3.6rem }
  .notebook .seen { display: inline-flex; flex-direction: column; gap: 0.1rem; font-size: min(0.68rem, 3vw) }
}

@media (width < 24rem) {
  .desk .segmented button { padding-inline: 0.4rem; font-size: 0.85rem }
  .notebook :is(th, td):first-child { width: auto }
  .notebook td button { gap: 0.1rem; padding-inline: 0.2rem }
}

/* A phone is only this narrow in large type. */
@media (width < 20rem) {
  .masthead [role=tablist] { flex-wrap: wrap; gap: 0 0.6rem }
  .row button { max-width: 100%; height: auto; padding-block: 0.3rem; white-space: normal }
  .bands li { flex-wrap: wrap; justify-content: end; gap: 0.2rem 0.6rem }
  .bands li > div { flex-basis: 7rem }

  /* A burst's bands no longer fit on one line, so they wrap, each under its own name. */
  .notebook thead { display: none }
  .notebook tr { display: grid; grid-template-columns: repeat(3, 1fr); border-top: 1px solid var(--border) }
  .notebook :is(td, .seen) { height: auto; border: 0; font-size: 0.72rem }
  .notebook td:first-child { grid-column: 1 / -1; text-align: start }
  .notebook td + td::before { content: attr(data-label); display: block; color: var(--muted-foreground) }
}

/* A high-contrast theme leaves an icon's own colors, and gold is lost on white. */
@media (forced-colors: active) {
  .stars .earned svg { color: CanvasText }
  .seal svg { fill: none }
}
