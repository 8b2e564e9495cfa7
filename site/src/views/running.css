.report ul { columns: 28rem; margin: 0.5rem 0 0; padding-inline-start: 1.1rem; column-gap: 2.5rem }
.report li { margin: 0; break-inside: avoid }
