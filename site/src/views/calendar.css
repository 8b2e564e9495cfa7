.days {
  display: grid;
  grid-template-columns: repeat(7, 1fr);
  gap: 3px;
  margin-block-start: 0.5rem;
  text-align: center;
}

.day { padding-block: 0.2rem; font-variant-numeric: tabular-nums }

.day, .swatch {
  border-radius: 4px;
  border-block-end: 4px solid transparent;
  print-color-adjust: exact;
}

.swatch { width: 1rem; height: 1rem }
.legend { column-gap: 1.25rem }

.exams { background: light-dark(#dcebec, #1d3436); border-color: light-dark(#4d9da2, #3f8f94) }
.heard { background: var(--primary); color: var(--primary-foreground); font-weight: 600 }

.uncovered {
  background: #f3cf7a;
  color: #3a2a05;
  outline: 2px dashed #8a5a00;
  outline-offset: -2px;
}

/* A day that has an open case's hearing too keeps that one's dashes. */
.unsupervised {
  background: #ffd9d4;
  color: #8f1007;
  box-shadow: 0 0 0 2px #c4261a;
}
