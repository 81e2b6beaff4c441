.briefing { flex: 1 1 16rem }
.below-wheel { display: none }

.brake { display: flex; flex-wrap: wrap; align-items: center; justify-content: end; gap: 0.2rem 0.9rem; padding: 0.6rem 0.9rem; border: 1px solid var(--border); border-radius: 0.75rem; background: var(--card) }
.brake p { flex: 1 1 11rem }
.brake strong { display: block; color: var(--foreground) }
.brake .unseen { display: block }
.brake small { flex-basis: 100%; font-size: 0.75rem; text-align: end }

/* This is where style.css goes to one column. */
@media (width < 56rem) {
  .beside-wheel { display: none }
  .below-wheel { display: block }
}

@media (width < 24rem) {
  .segmented button { padding-inline: 0.4rem; font-size: 0.85rem }
}
