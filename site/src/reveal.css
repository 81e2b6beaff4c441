h2:focus-visible { outline: none }
h2 + :global(.stars) { font-size: 1.9rem }
h2 + :global(.seal) { font-size: 2.8rem }

/* This stands in a column of motifs' badges. */
.gauge { flex: none; display: grid; place-items: center; width: var(--motif-size); aspect-ratio: 1; border-radius: 50%; background: var(--secondary); font-size: 1.3rem }

/* Where style.css goes to one column, the verdict goes first. It takes the focus, so below the two
   plates it would scroll them out of view. */
@media (width < 56rem) {
  .comparing .desk { display: contents }
  .comparing .verdict { order: -1 }
}
