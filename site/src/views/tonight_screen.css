.tonight { display: grid; grid-template-columns: minmax(0, 1fr); align-items: start; gap: 1.25rem }

header {
  display: flex;
  flex-wrap: wrap;
  align-items: center;
  gap: 0.75rem 0.5rem;
  margin-bottom: 1.25rem;
}

hgroup { flex: 100 1 15rem; gap: 0 }
hgroup p { color: #76596f; font-size: 0.875rem }
h2 { overflow-wrap: anywhere }
header button { flex: 1 1 auto }
.to-door { width: 100%; min-height: 2.75rem }
.aside { margin-top: 1.25rem; color: #76596f; font-size: 0.875rem }

.finale {
  display: grid;
  justify-items: center;
  gap: 0.75rem;
  padding-block: 3.5rem;
  text-align: center;
}

.finale h2 { margin: 0; font-size: clamp(1.8rem, 4vw, 2.6rem) }
.finale :global(svg) { width: 3.5rem; height: 3.5rem; color: var(--rosa) }

@media (width >= 60rem) {
  .tonight { grid-template: auto 1fr / minmax(0, 1fr) 24rem }
  .to-door { display: none }
}
