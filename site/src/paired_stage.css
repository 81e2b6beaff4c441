.pair { display: grid; grid-template-columns: repeat(2, minmax(0, 1fr)); gap: 0.3rem 0.5rem; width: 100%; text-align: center }

figure { display: grid; align-content: end; justify-items: center; gap: 0.4rem; margin: 0 }
figcaption { margin: 0; color: var(--foreground); font-size: 1rem }
figcaption strong { color: var(--gilt) }

.differences { column-gap: 1rem }
p { margin: 0; text-wrap: balance }
.gist { grid-column: 1 / -1; font-weight: 700 }
