/* The theme, the page's columns, and the classes that several files' views share. Any other rule is
   in the sheet beside its view, in src/. */
@import "stet/look";

@palette { color: #e2b95b; gray: cool }

/* A strobe needs a dark room, so the page has no light theme. */
:root {
  --font-size: 0.9375rem;
  --font-heading: "Iowan Old Style", "Palatino Linotype", Palatino, "Liberation Serif", serif;
  --gilt: #e9c46a;
  --motif-size: 2.4rem;
}

:root:has(.dark) {
  --card: #151c2c;
  --border: #2a3449;
  --background: #0c111d;
  --popover: #182033;
  --muted: #1a2236;
  --secondary: #232d45;
  --accent: #2f3b59;
  --muted-foreground: #a3adc0;
}

.studio {
  min-height: 100dvh;
  padding: 0 max(min(1rem, 5vw), 50vw - 38rem) 1rem;
  background: radial-gradient(circle at 28% 22rem, #1e2a45, #0c111d 38rem);
}

/* The wheel and its lamp are on the left, and stay in view beside the desk. The views' sheets go by
   how wide these columns are, so a change here means a change to their @media widths.
     under 38rem      one column, as wide as the window allows
     38rem to 56rem   one column of 36rem
     56rem to 75rem   two columns, which grow from 25.5rem to 35rem
     from 75rem       two columns, of up to 36.5rem */
.bench { display: grid; grid-template-columns: repeat(2, minmax(0, 1fr)); align-items: start; gap: 1.25rem 3rem }
.stage { position: sticky; top: 0.75rem; display: grid; justify-items: center; gap: 0.7rem }
.stage .wheel { max-width: max(16rem, 100dvh - 14rem) }
.segmented { flex-wrap: wrap; max-width: 100% }
.segmented button { flex: 1 0 auto }

.desk { display: grid; grid-template-columns: minmax(0, 1fr); gap: 1.1rem }
.desk :is(h2, h3, p) { margin: 0 }
.desk h2 { font: 2.1rem/1.15 var(--font-heading) }
.desk h3 { font: 1.25rem/1.2 var(--font-heading) }

.step { display: grid; grid-template-columns: minmax(0, 1fr); gap: 0.5rem }
.spread { display: flex; flex-wrap: wrap; align-items: center; justify-content: space-between; gap: 0.3rem 0.75rem }
.hint { color: var(--muted-foreground); font-size: 0.85rem }

.invitation { display: flex; flex-wrap: wrap; align-items: center; gap: 0.75rem 1.25rem; padding: 1rem; border: 1px solid #e9c46a55; border-radius: 1rem; background: #e9c46a0f }
.invitation p { flex: 1 1 14rem }

.bands { margin: 0; padding: 0; list-style: none }
.bands li { display: flex; align-items: center; gap: 0.8rem; margin: 0; padding-block: 0.55rem; border-top: 1px solid var(--border) }
.bands li > div { flex: 1 }
.bands small { display: block; color: var(--muted-foreground) }

@media (width < 56rem) {
  .bench { grid-template-columns: minmax(0, 36rem); justify-content: center }
  .stage { position: static }
  .desk h2 { font-size: 1.6rem }
}

/* A phone is only this narrow in large type. */
@media (width < 20rem) {
  .row button { max-width: 100%; height: auto; padding-block: 0.3rem; white-space: normal }
  .bands li { flex-wrap: wrap; justify-content: end; gap: 0.2rem 0.6rem }
  .bands li > div { flex-basis: 7rem }
}
