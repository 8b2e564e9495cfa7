.trail { padding: 0.7rem }
.advice { margin-block-start: 0.6rem }
.chain { display: flex; align-items: center }

.stop {
  --tone: var(--muted-foreground);
  flex: 0 1 12rem;
  display: grid;
  padding: 0.35rem 0.7rem;
  border-radius: 6px;
  background: color-mix(in srgb, var(--tone) 10%, transparent);
}

.stop small { color: var(--tone) }
.stop.conflicted { --tone: var(--destructive) }
.stop.exposed { --tone: var(--warning) }
.stop.case { flex-basis: 7rem }

.tie { flex: 0 0 1.75rem; border-block-start: 2px solid var(--destructive) }
.tie.long { flex-grow: 1 }
.tie.faint { border-block-start-style: dotted; opacity: 0.5 }

.wall {
  display: flex;
  align-items: center;
  gap: 0.35rem;
  padding: 0.6rem 1rem 0.6rem 0.6rem;
  border-inline-start: 4px solid;
  color: var(--success);
  white-space: nowrap;
}

@media (max-width: 44rem) {
  .chain { flex-direction: column }
  .stop, .stop.case { flex: none; align-self: stretch }

  .tie {
    flex: 0 0 0.7rem;
    border-block-start-width: 0;
    border-inline-start: 2px solid var(--destructive);
  }

  .wall { padding: 0.3rem 1rem 0.5rem; border-inline-start: 0; border-block-start: 4px solid }
}
