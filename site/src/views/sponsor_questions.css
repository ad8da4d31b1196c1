.question { display: flex; flex-wrap: wrap; gap: 0.5rem }
.question p { flex-basis: 100% }
.namesakes { display: grid; flex-basis: 100%; gap: 0.5rem; margin: 0; padding: 0; list-style: none }
.namesakes li { display: flex; flex-wrap: wrap; align-items: center; gap: 0.25rem 0.75rem }
.namesakes li { padding-bottom: 0.5rem; border-bottom: 1px solid var(--border) }
.namesakes div { display: grid; flex: 1 1 14rem; overflow-wrap: anywhere }
