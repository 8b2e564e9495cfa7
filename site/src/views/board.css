.tint-0 { --tint: light-dark(#2f6f73, #6fb9bd) }
.tint-1 { --tint: light-dark(#9a6414, #e0b060) }
.tint-2 { --tint: light-dark(#5b559c, #a9a3e8) }
.tint-3 { --tint: light-dark(#4f7332, #9cc47c) }
.tint-4 { --tint: light-dark(#a04a6c, #e597b5) }

.card { display: flex; flex-direction: column; gap: 0.7rem; position: relative }

.open-case { border-inline-start: 4px solid var(--success) }
.open-case.blocked { border-inline-start-color: var(--warning) }

.corner { position: absolute; inset-block-start: 1rem; inset-inline-end: 1rem }
.members { display: grid; gap: 0.35rem; padding-inline-end: 2rem }
.member { display: flex; align-items: center; gap: 0.55rem }

.hours { display: flex; align-items: center; gap: 0.6rem }
.total { min-width: 3rem; text-align: end; white-space: nowrap; font-variant-numeric: tabular-nums }

.bar {
  flex: 1;
  display: flex;
  height: 0.65rem;
  border-radius: 3px;
  overflow: hidden;
  background: var(--muted);
}

.bar span {
  background: var(--tint);
  border-inline-end: 2px solid var(--card);
  print-color-adjust: exact;
}

.pair ul { display: grid; gap: 0.6rem; margin: 0; padding: 0; list-style: none }

.case-row {
  display: flex;
  align-items: center;
  gap: 0.4rem;
  margin: 0;
  padding-inline-start: 0.65rem;
  border-inline-start: 3px solid var(--tint);
}

.case-row > div { flex: 1; display: flex; flex-wrap: wrap; align-items: baseline; gap: 0 0.6rem }
.supervised { color: var(--tint); font-weight: 500 }
.needs { flex-basis: 100% }
.in-doubt { margin-block-start: 0.2rem }

@media (prefers-reduced-motion: no-preference) {
  .bar span { transition: width 0.4s }
}
