@import "stet/look";

@palette { color: #1f6a55; gray: warm }

:root {
  --font-heading: "Iowan Old Style", "Palatino Linotype", Palatino, Georgia, "Liberation Serif", serif;
  --paper: light-dark(#f3efe2, #151c1a);
}

body { min-height: 100dvh; background: var(--paper) }

/* The map is as large as the window allows, with the panel beside it. */
.desk {
  display: grid;
  grid-template:
    "board masthead" auto
    "board panel" 1fr
    / minmax(0, max(26rem, (100dvh - 2rem) * 1.2)) 24rem;
  justify-content: center;
  align-items: start;
  gap: 0.8rem 1.5rem;
  padding: 1rem;
}

.desk > .board { grid-area: board }
.masthead { grid-area: masthead; display: grid; grid-template-columns: minmax(0, 1fr) auto auto; align-items: center; gap: 0 0.4rem }
.masthead h1 { grid-column: 1 / -1; margin: 0; font-size: 1.75rem; line-height: 1.2 }
.masthead button { background: var(--card); box-shadow: 0 0 0 1px var(--border) }
.masthead p { grid-column: 1 / -1; margin: 0 0 0.5rem; font-size: 0.9rem; color: var(--muted-foreground) }

.turn { display: flex; align-items: center; gap: 0.5rem; line-height: 1.1 }
.turn, dialog h2 { overflow-wrap: anywhere }

.panel { grid-area: panel; display: grid; gap: 0.8rem }
.panel h2 { margin: 0; font-size: 1.35rem; line-height: 1.2 }
.panel p { margin: 0 }
[tabindex="-1"] { outline: none }

.panel > section {
  display: grid;
  gap: 0.8rem;
  margin: 0;
  padding: 1rem;
  border: 1px solid var(--border);
  border-radius: 10px;
  background: var(--card);
}

.actions { display: flex; gap: 0.4rem }
.actions .primary { flex: 1 }

dialog.logbook { width: min(65rem, 100vw - 1rem); max-width: none }
dialog.logbook.has-labels { width: min(71rem, 100vw - 1rem) }

/* Only the panel scrolls, so that the map and whose turn it is stay in view. */
@media (min-width: 52.01rem) {
  .desk { grid-template-rows: auto minmax(0, 1fr); height: 100dvh }
  .panel { max-height: 100%; overflow-y: auto }
}

@media (max-width: 52rem) {
  .desk {
    display: block;
    max-width: calc(clamp(21.5rem, (100dvh - 4.4rem) * 1.2, max(24rem, 75dvh)) + 1rem);
    margin-inline: auto;
    padding: 0 0.5rem 0.5rem;
  }

  /* The title scrolls away, and whose turn it is stays. */
  :root { scroll-padding-top: 2.75rem }
  .masthead { position: sticky; top: -1.5rem; z-index: 1; margin-inline: -0.5rem; padding: 0.25rem 0.5rem; row-gap: 0.15rem; background: var(--paper) }
  .panel { margin-top: 0.4rem }
  .masthead h1 { font-size: 1.05rem }
  .masthead p, .turn .avatar { display: none }
  .turn { font-size: 0.9rem; color: var(--primary-text) }
  .panel > section { gap: 0.45rem; padding: 0.6rem }
  .actions button { padding-inline: 0.5rem }
}

/* On a phone held sideways, the map fills the height, and only the panel beside it scrolls. */
@media (min-width: 46rem) and (max-height: 30rem) {
  .desk {
    display: grid;
    grid-template:
      "board masthead" auto
      "board panel" minmax(0, 1fr)
      / minmax(0, calc((100dvh - 1rem) * 1.2)) 23.5rem;
    gap: 0.25rem 0.5rem;
    max-width: none;
    height: 100dvh;
    padding: 0.5rem;
  }

  .masthead { margin: 0; padding: 0; row-gap: 0 }
  .masthead h1 { font-size: 1rem; line-height: 1 }
  .masthead p, .turn .avatar { display: none }
  .turn { font-size: 0.9rem; color: var(--primary-text) }
  .panel { max-height: 100%; margin: 0; overflow-y: auto }
  .panel > section { gap: 0.3rem; padding: 0.5rem; font-size: 0.875rem; line-height: 1.3 }
  .panel h2 { font-size: 1.05rem }
}
