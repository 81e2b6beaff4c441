ul { display: flex; flex-wrap: wrap; gap: 0.4rem; margin: 0; padding: 0; list-style: none }

.band-card {
  --motif-size: 1.7rem;
  display: grid;
  grid-template-rows: auto auto 1fr;
  flex: 1 1 6.7rem;
  justify-items: center;
  gap: 0.35rem;
  margin: 0;
  padding: 0.5rem 0.2rem 0.3rem;
  border: 1px solid var(--border);
  border-radius: 0.75rem;
  background: var(--card);
}

strong { display: flex; align-items: center; gap: 0.3rem; font-size: 0.82rem }
select { width: 4.6rem; font-weight: 700 }
.band-card p { display: grid; place-content: center; justify-items: center; min-height: 2.3rem; line-height: 1.3 }
small { color: var(--muted-foreground); font-size: 0.75rem }
