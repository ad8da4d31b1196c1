ol, ul { margin: 0; padding: 0; list-style: none }

.entry {
  --time-width: 4.4rem;
  display: grid;
  grid-template-columns: var(--time-width) 1.5rem minmax(0, 1fr);
  gap: 0.6rem;
  margin: 0;
  padding-bottom: 1rem;
}

/* The line that joins the dots. */
.entry:not(:last-child) {
  background: linear-gradient(var(--border) 0 0) calc(var(--time-width) + 1.35rem - 1px) 0 / 2px 100% no-repeat;
}

time {
  color: var(--muted-foreground);
  font-size: 0.8125rem;
  line-height: 1.5rem;
  text-align: end;
  white-space: nowrap;
}

header { display: flex; flex-wrap: wrap; justify-content: space-between; gap: 0.25rem 0.5rem }
h3 { margin: 0; font-size: 1rem; line-height: 1.5rem; overflow-wrap: anywhere }

.dot {
  display: grid;
  place-items: center;
  height: 1.5rem;
  border: 2px solid var(--border);
  border-radius: 50%;
  background: var(--card);
}

.read .dot { border-color: var(--jade); background: var(--jade); color: #fff }
.skipped .dot, .skipped h3 { color: var(--muted-foreground) }
.skipped .dot { font-size: 0.75rem }
[aria-current] .dot { border: 0.45rem solid var(--rosa) }

ul { display: flex; flex-wrap: wrap; gap: 0.3rem; margin-top: 0.3rem }

ul li {
  margin: 0;
  padding: 0.1rem 0.6rem;
  border-radius: 0.8rem;
  background: light-dark(#fde5ef, #4a1736);
  font-size: 0.875rem;
}

.read ul li { background: light-dark(#dcf3ee, #12393a) }
ul li.missing { border: 1px dashed; background: none; color: var(--muted-foreground) }
