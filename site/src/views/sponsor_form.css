.sponsor-form { width: min(36rem, 100vw - 1.5rem); max-width: none }
.question { display: flex; flex-wrap: wrap; gap: 0.5rem }
.question p { flex-basis: 100% }
