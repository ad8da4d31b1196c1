.gift {
  display: grid;
  gap: 0.75rem;
  padding: 0.25rem 0.9rem 0.9rem;
  border: 1px solid var(--border);
  border-radius: var(--radius);
}

legend { padding-inline: 0.4rem }
.fields { align-items: start }
