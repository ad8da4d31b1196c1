/* Sizes are in ems and colors in variables, so that the prompter can show it large and dark. */
.card-face {
  display: grid;
  grid-template-columns: repeat(auto-fit, minmax(min(14em, 100%), 1fr));
  gap: 1.5em 2em;
  font-family: var(--font-heading);
  line-height: 1.3;
  overflow-wrap: anywhere;
}

section[lang="es"] { --tint: var(--spanish) }
section[lang="en"] { --tint: var(--english) }

h3 {
  padding-bottom: 0.4rem;
  border-bottom: 2px dotted;
  color: var(--tint);
  font: 700 0.75rem var(--font-sans);
  letter-spacing: 0.14em;
  text-transform: uppercase;
}

p { margin: 0 }
.speech, .lead, .ending { margin-top: 0.75em }
.lead { font-style: italic }

.name {
  margin-top: 0.2em;
  color: var(--tint);
  font-size: 1.4em;
  font-weight: 700;
  line-height: 1.15;
}

/* A note is nearer to its own name than to the next. */
:global(.note) + .name { margin-top: 0.5em }

.unnamed { margin-top: 0.1em; color: var(--tint); font-size: 1.1em }
.ending { font-weight: 700 }
