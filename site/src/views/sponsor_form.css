.sponsor-form { width: min(36rem, 100vw - 1.5rem); max-width: none }
