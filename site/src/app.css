.masthead { display: flex; flex-wrap: wrap; align-items: center; justify-content: space-between; gap: 0.25rem 1rem; padding-block: 0.9rem }
.masthead h1 { margin: 0; color: var(--gilt); font-size: 1.7rem; font-style: italic; font-weight: 400 }
.masthead :global([role=tablist]) { margin: 0 }
main :global([role=tabpanel]) { margin: 0; padding: 0 }

/* A phone is only this narrow in large type. */
@media (width < 20rem) {
  .masthead :global([role=tablist]) { flex-wrap: wrap; gap: 0 0.6rem }
}
