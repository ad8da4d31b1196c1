.prompter {
  --spanish: var(--marigold);
  --english: #6fe3d6;
  width: 100vw;
  max-width: none;
  height: 100dvh;
  max-height: none;
  margin: 0;
  padding: 1rem max(1.25rem, 5vw) 1.5rem;
  border: 0;
  border-radius: 0;
  background: radial-gradient(90% 70% at 50% 0, #4a1850, transparent), #190a20;
  color: var(--paper);
}

header {
  display: flex;
  flex-wrap: nowrap;
  align-items: center;
  justify-content: space-between;
  gap: 1rem;
  margin: 0 0 3vh;
}

header button { flex: none }
h2 { margin: 0; color: #e6cfe4; font-size: 1.25rem; outline: none; overflow-wrap: anywhere }
.words { font-size: clamp(1.35rem, 2.3vw, 2.4rem) }
footer { display: flex; justify-content: center; margin-top: 5vh }
footer button { width: min(24rem, 100%); min-height: 3.5rem }
