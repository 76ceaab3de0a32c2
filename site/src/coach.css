.steps {
  display: grid;
  grid-template-columns: repeat(3, 1fr);
  gap: 0.4rem;
  margin: 0;
  padding: 0;
  list-style-position: inside;
  font-size: 0.85rem;
  color: var(--muted-foreground);
}

.steps li { margin: 0; padding-top: 0.3rem; border-top: 4px solid var(--border) }
.steps .is-done { border-color: color-mix(in oklab, var(--primary) 45%, var(--border)) }
.steps [aria-current="step"] { border-color: var(--primary); color: var(--foreground); font-weight: 600 }

.figures {
  display: flex;
  justify-content: space-evenly;
  gap: 0.5rem;
  margin: 0;
  padding: 0.5rem;
  border-radius: var(--radius);
  background: var(--muted);
  text-align: center;
}

.figures > div { display: grid; grid-template-rows: auto 1fr; align-items: center }
.figures dt { font-size: 0.8rem; font-weight: 400; color: var(--muted-foreground) }
.figures dd { margin: 0; font-size: 1.25rem; font-weight: 600; font-variant-numeric: tabular-nums }
.figures .main dd { font-size: 1.9rem; line-height: 1.15; color: var(--primary-text) }

.nudges { display: grid; grid-template-columns: repeat(4, 1fr); gap: 0.4rem }
.nudges button { padding-inline: 0; touch-action: manipulation }

.cost, .keys { font-size: 0.8rem; text-align: center; color: var(--muted-foreground) }

@media (pointer: coarse) {
  .keys { display: none }
}

@media (min-width: 46rem) and (max-height: 30rem) {
  .steps li { padding-top: 0.1rem }
  .figures { padding: 0.15rem }
  .figures .main dd { font-size: 1.4rem }
}
