.garland { max-width: 76rem; margin-inline: auto; padding-inline: 1rem }
p { margin-top: 0.4rem; font-size: 0.875rem; font-weight: 700; text-align: center }

.flags {
  display: grid;
  grid-template-columns: repeat(auto-fit, minmax(var(--least-width), 1fr));
  margin-inline: auto;
  --least-width: 2.5rem;
}

.flags:has(:nth-child(17)) { --least-width: 1rem }

.flag {
  aspect-ratio: 5 / 4;
  margin-inline: 5%;
  background: light-dark(#e3d5c8, #3a2842);
  mask: url(../../flags/flower.svg) top / contain no-repeat;
  transform-origin: top;
  transition: background-color 1s;
}

.flag:nth-child(3n + 2) { mask-image: url(../../flags/heart.svg) }
.flag:nth-child(3n) { mask-image: url(../../flags/sun.svg) }

.lit:nth-child(5n + 1) { background: #e91e7c }
.lit:nth-child(5n + 2) { background: #f7a712 }
.lit:nth-child(5n + 3) { background: #12a89d }
.lit:nth-child(5n + 4) { background: #8d4ad6 }
.lit:nth-child(5n) { background: #f4642b }

@media (prefers-reduced-motion: no-preference) {
  .lit { animation: flutter 1.6s ease-out }
}

@keyframes flutter {
  20% { transform: skewX(12deg) }
  45% { transform: skewX(-8deg) }
  70% { transform: skewX(4deg) }
}
