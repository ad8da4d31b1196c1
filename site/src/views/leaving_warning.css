/* It stays in sight while she scrolls down the door's list. */
.leaving-warning {
  position: sticky;
  z-index: 2;
  top: 0.5rem;
  display: flex;
  align-items: center;
  gap: 0.75rem;
  margin-bottom: 1rem;
  padding: 0.5rem 0.5rem 0.5rem 1rem;
  border-radius: 1rem;
  background: var(--marigold);
  color: var(--ink);
  line-height: 1.3;
}

.leaving-warning > :global(svg) { flex: none; width: 1.75rem; height: 1.75rem }
.leaving-warning > div { flex: 1 }
p { margin: 0; font-size: 0.8125rem }
ul { max-height: 5rem; margin: 0; padding: 0; overflow-y: auto; list-style: none }
button { background: var(--ink); color: var(--paper) }

@media (width < 32rem) {
  .leaving-warning > :global(svg) { display: none }

  .leaving-warning button {
    width: 7.5rem;
    padding-inline: 0.5rem;
    line-height: 1.15;
    white-space: normal;
  }
}

@media (width >= 60rem) {
  .leaving-warning { position: static }
}
