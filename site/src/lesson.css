.lesson > p { color: #c3cad8; line-height: 1.6 }
.lesson > p strong { color: var(--foreground) }

.experiments { display: flex; flex-wrap: wrap; gap: 0.5rem }
.experiments [aria-pressed=true] { color: var(--gilt); box-shadow: inset 0 0 0 1px var(--gilt) }
