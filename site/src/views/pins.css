.pin { color: var(--muted-foreground) }
.pin :global(svg) { rotate: 40deg }

.pin[aria-pressed="true"] { color: var(--primary-foreground); background: var(--primary) }
.pin[aria-pressed="true"] :global(svg) { rotate: none; fill: currentColor }
