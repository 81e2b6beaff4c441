.stars { display: inline-flex; gap: 0.1em; color: #66728c; font-size: 1.15rem }
.stars .earned :global(svg) { color: var(--gilt); fill: currentColor }

.seal { display: inline-flex; color: #4a3607; font-size: 1.9rem }
.seal :global(svg) { fill: var(--gilt); stroke-width: 1.5 }

/* A high-contrast theme leaves an icon's own colors, and gold is lost on white. */
@media (forced-colors: active) {
  .stars .earned :global(svg) { color: CanvasText }
  .seal :global(svg) { fill: none }
}
