@import "stet/look";

@palette { color: #7b2433; gray: warm }

:root {
  --font-heading: "Iowan Old Style", "Palatino Linotype", Palatino, Charter, Georgia, serif;
  --background: light-dark(#f8f5f0, #12100f);
  --radius: 8px;
  --gutter: max(1rem, (100% - 74rem) / 2);
}

h1, h2, h3 { margin: 0; font-family: var(--font-heading); letter-spacing: 0 }
h2 { font-size: 1.4rem }
h3 { font-size: 1.15rem }
p, dl { margin: 0 }

.masthead {
  display: flex;
  align-items: center;
  gap: 0.25rem;
  padding: 0.8rem var(--gutter);
  background: #4a1620;
  color: #f8efe4;
}

.masthead h1 {
  flex: 1;
  display: flex;
  align-items: center;
  gap: 0.6rem;
  font-size: clamp(1rem, 4vw, 1.4rem);
  color: inherit;
}

.masthead > button { color: inherit }
.masthead > button:is(:hover, [aria-expanded="true"]) { background: #ffffff22 }
.masthead > button:focus-visible { outline-color: currentColor }

main { padding: 0.5rem var(--gutter) 4rem }

.screen, .screen section { display: grid; grid-template-columns: minmax(0, 1fr) }
.screen { gap: 1.5rem; padding-block-start: 1.5rem }
.screen section { gap: 0.7rem }

.screen > header {
  display: flex;
  flex-wrap: wrap;
  align-items: center;
  justify-content: space-between;
  gap: 0.75rem;
}

.screen > header h2 { font-size: 1.8rem }

.cards {
  display: grid;
  gap: 0.9rem;
  grid-template-columns: repeat(auto-fill, minmax(min(20rem, 100%), 1fr));
}

.cards.roomy { grid-template-columns: repeat(auto-fit, minmax(min(28rem, 100%), 1fr)) }
.card { padding: 1rem; overflow-wrap: anywhere; break-inside: avoid }

.side-by-side {
  display: grid;
  align-items: start;
  gap: 0.75rem;
  grid-template-columns: repeat(auto-fit, minmax(9rem, 1fr));
}

/* Stet adds this message itself, so a view's own styles don't reach it. */
.day .field-error { margin: 0 0.35rem }

.row-title { font-weight: 600 }
.data-table td.row-title { white-space: normal }

/* The table's usual gap after a number would come out of the team's room. */
@media (min-width: 50rem), print {
  .cases-table .numeric + :not(.table-actions) { padding-inline-start: 1.25rem }
}

.notice {
  display: flex;
  flex-wrap: wrap;
  align-items: center;
  gap: 0.6rem;
  padding: 0.55rem 0.9rem;
  border-radius: var(--radius);
  background: light-dark(#f6e9cd, #3a2e17);
}

.notice p { flex: 1 1 14rem }
.notice button { background: var(--card); border: 1px solid var(--border) }

/* On a phone the tabs take two rows, so that none is hidden off the edge. */
@media (max-width: 32rem) {
  [role="tablist"] { display: grid; grid-template-columns: repeat(3, 1fr); gap: 0 }
}

@media print {
  :root { --background: white }
  .screen-only, .masthead > button { display: none !important }
  .data-table:has(td.screen-only:last-child) th:last-child { display: none }
  .cases-table th { width: auto }
  .cases-table td.wrap { min-width: 6.5rem }
  .masthead { background: none; color: black }
}
