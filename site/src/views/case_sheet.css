.case-link {
  display: inline;
  width: auto;
  font: inherit;
  color: inherit;
  cursor: pointer;
  text-decoration: underline dotted var(--muted-foreground) 1px;
  text-underline-offset: 0.2em;
}

.case-link:hover { color: var(--primary-text); text-decoration: underline }

.case-sheet { width: min(36rem, 100vw); max-width: none; overflow-wrap: anywhere }
.case-sheet h2 { font-size: 1.8rem }

.standing {
  display: flex;
  align-items: center;
  justify-content: space-between;
  gap: 0.5rem;
  padding: 0.7rem 0.9rem;
  border-radius: var(--radius);
  background: color-mix(in srgb, var(--success) 12%, transparent);
}

.standing.open { background: color-mix(in srgb, var(--warning) 14%, transparent) }

.facts {
  display: grid;
  grid-template-columns: max-content 1fr;
  align-items: baseline;
  gap: 0.35rem 1.25rem;
}

.facts > * { margin: 0 }

.verdicts li { align-items: center }
.verdicts li > div { flex: 1 }
.verdicts .conflict { color: var(--destructive) }
