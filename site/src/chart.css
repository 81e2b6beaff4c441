h3 small { font-family: var(--font-sans) }

.chart { display: grid; grid-template-columns: repeat(10, minmax(0, 1fr)); gap: 3px }

.chart label {
  position: relative;
  display: flex;
  align-items: center;
  justify-content: center;
  width: auto;
  height: 1.9rem;
  border-radius: 0.35rem;
  color: #7c879e;
  font-size: 0.85rem;
  text-decoration: line-through;
  transition: background-color 0.3s, color 0.3s;
}

.chart input { position: absolute; inset: 0; width: 100%; height: 100%; margin: 0; border-radius: 0; opacity: 0; cursor: pointer }
.chart .possible { background: #2b3a5e; color: var(--foreground); text-decoration: none }
.chart label:hover { box-shadow: inset 0 0 0 1px var(--gilt) }
.chart label:has(:focus-visible) { outline: 2px solid var(--foreground) }
.chart label:has(:checked) { background: var(--gilt); color: #1c1503; font-weight: 700 }

.reasoning { min-height: 1.6rem; line-height: 1.8 }
.group { display: inline-block; padding: 0.1rem 0.45rem; border-radius: 1rem; background: #2b3a5e; color: var(--foreground); line-height: 1.2 }

/* A phone is only this narrow in large type. */
@media (width < 20rem) {
  .chart { grid-template-columns: repeat(5, minmax(0, 1fr)) }
}

/* From here, the desk's column in style.css is wide enough for twenty speeds in a row. */
@media (width >= 75rem) {
  .chart.large { grid-template-columns: repeat(20, minmax(0, 1fr)); gap: 2px }
  .chart.large label { font-size: 0.78rem }
}

@media (pointer: coarse) {
  .chart label { height: 2.4rem }
}

/* A high-contrast theme drops any background that isn't one of its own colors. */
@media (forced-colors: active) {
  .chart label:has(:checked) { forced-color-adjust: none; background: Highlight; color: HighlightText; outline-color: CanvasText }
  .group { border: 1px solid }
}
