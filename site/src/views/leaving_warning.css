.leaving-warning { background: var(--marigold) }
ul { max-height: 5rem; margin: 0; padding: 0; overflow-y: auto; list-style: none }
