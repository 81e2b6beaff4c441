.motif { flex: none; width: var(--motif-size); aspect-ratio: 1 }

.seen { display: inline-flex; flex-wrap: wrap; align-items: center; justify-content: center; gap: 0 0.3em; font-size: 0.85rem; white-space: nowrap }
.pace { font-weight: 700 }
.seen-frozen { color: #9fdcff }
.seen-doubled { color: #cdb4ff }
.seen-tripled { color: #f5a9d6 }
.seen-forward { color: #93e2a8 }
.seen-backward { color: #ffb784 }
.seen-blurred { color: #909bb0 }
