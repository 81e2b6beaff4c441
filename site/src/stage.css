.caption { position: absolute; top: 0; left: 0; margin: 0; color: var(--muted-foreground); font-size: 0.8rem; line-height: 1.35 }
.caption strong { display: block; color: var(--foreground) }
.fire { min-width: 8.75rem }

/* This is where style.css goes to one column. */
@media (width < 56rem) {
  .caption { position: static; display: flex; gap: 0.5rem }
}
