.door {
  display: flex;
  flex-direction: column;
  gap: 0.75rem;
  padding: 1.25rem 1.1rem 0.5rem;
  scroll-margin-top: 6.5rem;
}

header { display: flex; justify-content: space-between; align-items: center }
hgroup { gap: 0 }
input { flex: none; min-height: 2.5rem }
ul { margin: 0; padding: 0; list-style: none }

li {
  display: flex;
  align-items: center;
  gap: 0.5rem;
  padding-block: 0.5rem;
  border-top: 1px solid var(--border);
}

li > div { display: grid; flex: 1; line-height: 1.3 }
small { color: var(--muted-foreground); font-size: 0.8125rem; overflow-wrap: anywhere }
small span { margin-right: 0.4rem; font-weight: 600; white-space: nowrap }

.arrive, .presence {
  flex: none;
  min-width: 7.5rem;
  min-height: 2.75rem;
  padding-inline: 0.6rem;
  font-size: 0.875rem;
}

.arrive { border: 2px solid; background: none; color: var(--primary-text); font-weight: 700 }
.is-here { background: light-dark(#dcf3ee, #12393a); color: light-dark(#075c57, #9df0e6) }
.is-leaving { background: var(--marigold); color: var(--ink) }

@media (width >= 60rem) {
  .door { grid-area: 1 / 2 / 3 }
}
