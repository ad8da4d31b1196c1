.sheet { max-width: 52rem; margin-inline: auto }
.act { display: flex; flex: 1; align-items: center; gap: 0.25rem; min-width: 0 }
.act.begun { padding: 0.5rem 1rem 0.5rem 3rem; color: var(--muted-foreground) }
.act .number { font-size: 0.8125rem; white-space: nowrap }
.title { display: grid; flex: 1; padding-block: 0.3rem; line-height: 1.25; overflow-wrap: anywhere }
.title small { color: var(--muted-foreground) }
.break-count { color: var(--primary); font-size: 0.8125rem; font-weight: 600 }
