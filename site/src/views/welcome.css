.example {
  display: flex;
  flex-wrap: wrap;
  align-items: center;
  justify-content: space-between;
  gap: 0.2rem 1rem;
  padding: 0.5rem var(--gutter);
  background: light-dark(#efe4d6, #2b211f);
}

.example p { flex: 1 1 20rem }

.steps { margin: 0; padding: 0; list-style: none }

.steps li {
  display: grid;
  grid-template-rows: auto 1fr auto;
  justify-items: start;
  gap: 0.6rem;
  margin: 0;
}
