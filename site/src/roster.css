.party { width: min(54rem, 100vw - 1rem); max-width: none }

.heading { display: flex; align-items: center; justify-content: space-between }
.heading h2 { margin: 0 }

.who { display: flex; align-items: center; gap: 0.6rem; font-weight: 600 }
.who .fact { white-space: pre-wrap; overflow-wrap: anywhere }

.row-actions { display: flex; align-items: center; justify-content: end; gap: 0.25rem; padding-block: 0.1rem }

.has-turn {
  display: flex;
  align-items: center;
  gap: 0.35rem;
  padding-inline: 0.5rem;
  font-size: 0.85rem;
  font-weight: 600;
  color: var(--primary-text);
}

/* A refusal has its room ready, so that it doesn't appear below the dialog's edge. */
.joining {
  display: grid;
  grid-template: auto minmax(1.4rem, auto) / minmax(0, 20rem) auto;
  justify-content: start;
  gap: 0.4rem;
}

.joining button { align-self: end }
.joining .refusal { grid-area: 2 / span 2 }
.refusal { margin: 0; font-size: 0.9rem }
