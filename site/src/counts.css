ul { display: flex; gap: 0.4rem; margin: 0; padding: 0; list-style: none }

.band-card { display: grid; flex: 1 1 0; grid-template: "name name" "motif count" "look look" / auto auto; place-items: center; justify-content: center; gap: 0.3rem 0.4rem; min-width: 0; margin: 0; padding: 0.5rem 0.2rem; border: 1px solid var(--border); border-radius: 0.75rem; background: var(--card) }

strong { grid-area: name; font-size: 0.85rem }
select { grid-area: count; width: 4rem; min-width: 0; padding-inline: 0.6rem 1.6rem; font-weight: 700 }
.band-card p { display: grid; grid-area: look; place-items: center; align-content: center; min-height: 2.3rem; line-height: 1.3 }
small { color: var(--muted-foreground); font-size: 0.75rem }

@media (width < 36rem) {
  ul { flex-wrap: wrap }
  .band-card { flex-basis: 30% }
}
