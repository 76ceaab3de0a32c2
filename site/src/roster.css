.party { width: min(54rem, 100vw - 1rem); max-width: none }

.who { display: flex; align-items: center; gap: 0.6rem; font-weight: 600 }
.who .fact { white-space: pre-wrap; overflow-wrap: anywhere }

.row-actions { display: flex; align-items: center; justify-content: end; gap: 0.25rem }

.has-turn {
  display: flex;
  align-items: center;
  gap: 0.35rem;
  padding-inline: 0.5rem;
  font-size: 0.85rem;
  font-weight: 600;
  color: var(--primary-text);
}

.joining { display: grid; grid-template-columns: minmax(0, 20rem) auto; justify-content: start; align-items: end; gap: 0.4rem }
.joining .refusal { grid-area: 2 / span 2 }
.refusal { margin: 0; font-size: 0.9rem }
