.dial {
  width: 100%;
  padding: 0.8rem min(1rem, 3vw) 0.7rem;
  border: 1px solid var(--border);
  border-radius: 1rem;
  background: var(--card);
}

.controls { display: flex; flex-wrap: wrap; align-items: center; justify-content: space-between; gap: 0.6rem }
.tuner { display: flex; align-items: center; gap: 0.4rem }

.readout { margin: 0; color: var(--muted-foreground); font-size: 0.75rem; text-align: center }
.readout strong { display: block; color: var(--gilt); font: 2.1rem/1 var(--font-heading); font-variant-numeric: lining-nums }

input { display: block; width: 100%; margin: 0.4rem 0 0 }

.notches { display: flex; justify-content: space-between; padding-inline: 0.5rem; color: var(--muted-foreground); font-size: 0.7rem }
.notches span { display: flex; justify-content: center; width: 0 }
.notches .tuned { color: var(--gilt); font-weight: 700 }
.notches .tried::after { content: ""; visibility: visible; position: absolute; width: 0.25rem; height: 0.25rem; margin-top: 1.05rem; border-radius: 50%; background: var(--gilt) }

/* These are the widths at which style.css's columns are too narrow to number all 25 rates: one
   column on a phone, and two that only just fit. */
@media (20rem <= width < 36rem), (56rem <= width < 68rem) {
  .crowded span:nth-child(even) { visibility: hidden }
}

/* A phone is only this narrow in large type. */
@media (width < 20rem) {
  .crowded span:not(:nth-child(3n + 1)) { visibility: hidden }
}

@media (forced-colors: active) {
  .notches .tried::after { background: CanvasText }
}
