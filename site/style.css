@import "stet/look";

@palette { color: #d1146b; gray: warm }

:root {
  --radius: 0.75rem;
  --font-size: 1rem;
  --font-heading: "Iowan Old Style", Georgia, "Liberation Serif", serif;
  --night: #26102f;
  --marigold: #ffb627;
  --rosa: #d1146b;
  --jade: #08766f;
  --paper: #fffaf0;
  --ink: #2d1a2b;
  --background: light-dark(#fbf3e8, #180c1e);
  --card: light-dark(#fff, #22132a);
  --popover: light-dark(#fff, #22132a);
}

:root:has(:modal) { overflow: hidden }
main { max-width: 76rem; margin-inline: auto; padding: 0.75rem 1rem 5rem }
h2 { font-family: var(--font-heading); font-size: 1.5rem }

.masthead { background: linear-gradient(var(--night), #45164a); color: var(--paper) }
.masthead h1 { color: var(--marigold); font-size: clamp(1.35rem, 5vw, 1.9rem); font-style: italic }
.masthead p { color: #e6cfe4; font-size: 0.875rem }
.masthead hgroup { flex: 1; gap: 0 }

.bar {
  display: flex;
  flex-wrap: wrap;
  align-items: center;
  gap: 0.5rem;
  max-width: 76rem;
  margin-inline: auto;
  padding: 0.9rem 1rem;
}

.sheet {
  --background: var(--card);
  padding: clamp(1rem, 3vw, 1.5rem);
  border: 1px solid var(--border);
  border-radius: 1rem;
  background: var(--card);
}

/* A row of fields that wraps on a phone. */
.fields { display: flex; flex-flow: row wrap; align-items: end; gap: 0.75rem }
.fields > button { align-self: end }
.fields .grow { flex: 1 1 11rem }

/* A name keeps its own spacing, and wraps sooner than be cut off. */
.name { white-space: pre-wrap; overflow-wrap: anywhere }

.masthead [role="tablist"] {
  gap: 0.25rem;
  padding: 0.25rem;
  border: 0;
  border-radius: 2rem;
  background: #ffffff14;
  box-shadow: none;
}

.masthead [role="tab"] {
  flex: 1;
  justify-content: center;
  min-height: 2.5rem;
  margin: 0;
  padding: 0 1rem;
  border: 0;
  border-radius: 2rem;
  color: var(--paper);
  box-shadow: none;
}

.masthead [role="tab"][aria-selected="true"] { background: var(--paper); color: var(--ink) }

@media (width < 48rem) {
  .masthead [role="tablist"] { order: 1; width: 100% }
  .masthead [role="tab"] { padding: 0 0.5rem }
}

/* A card is paper in dark mode too. Its top edge is a serape's stripe. */
.paper {
  --spanish: var(--rosa);
  --english: var(--jade);
  --serape: repeating-linear-gradient(
    90deg, var(--rosa) 0 3rem, var(--marigold) 0 4rem, #12a89d 0 7rem, #7d3ac1 0 8rem, #f4642b 0 10rem
  );
  padding: clamp(1.4rem, 3vw, 2rem) clamp(1rem, 3vw, 2rem);
  border-radius: 1rem;
  background: var(--serape) top / 100% 0.5rem no-repeat, var(--paper);
  box-shadow: 0 1px 2px #26102f33, 0 0.75rem 2rem -0.5rem #26102f40;
  color: var(--ink);
  color-scheme: light;
  font-size: 1.125rem;
}

button.onward { align-self: end; justify-self: end }
button.large { min-height: 3rem; padding-inline: 1.1rem; font-size: 1rem; font-weight: 600 }

/* These stay in sight while she scrolls down the door's list. */
.notices { position: sticky; z-index: 2; top: 0.5rem; display: grid; gap: 0.25rem }
.notices:has(.notice) { margin-bottom: 1rem }

/* "Check families in" scrolls to the door on a narrow screen. 12rem is about what both notices take
   on a phone while one family is leaving, and door.css allows for a single notice. This needn't be
   exact, since what's nearest to them is only the door's heading. */
main:has(.notice + .notice) #door { scroll-margin-top: 12rem }

/* A control that the keys reach has to be wholly clear, so it gets more. 15rem is the 13.5rem that
   both take on the smallest phone with the warning's list at its tallest, and a line to spare. */
main:has(.notice) [role="tabpanel"] :is(button, input):not(dialog *) { scroll-margin-top: 15rem }

.notice {
  display: flex;
  align-items: center;
  gap: 0.75rem;
  padding: 0.5rem 0.5rem 0.5rem 1rem;
  border-radius: 1rem;
  color: var(--ink);
  line-height: 1.3;
}

.notice > svg { flex: none; width: 1.75rem; height: 1.75rem }
.notice > div { flex: 1 }
.notice p { margin: 0; font-size: 0.8125rem }
.notice button { background: var(--ink); color: var(--paper) }

@media (width < 32rem) {
  .notice > svg { display: none }
  .notice button { width: 7.5rem; padding-inline: 0.5rem; line-height: 1.15; white-space: normal }
}

.sample-note {
  margin: -0.75rem 0 0.75rem;
  font-size: 0.875rem;
  text-align: center;
}
