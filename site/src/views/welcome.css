.welcome { display: grid; align-items: center; gap: 2.5rem 3.5rem; padding-top: 3vh }
.stack { --gap: 1.25rem; font-size: 1.125rem }
h2 { font-size: clamp(2.2rem, 5vw, 3.4rem); line-height: 1.05 }
li::marker { color: var(--primary-text); font-weight: 700 }
figure { margin: 0 }

@media (width >= 60rem) {
  .welcome { grid-template-columns: 5fr 7fr }
  figure { rotate: 1.5deg }
}
