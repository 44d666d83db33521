.outlook {
  display: grid;
  grid-template-columns: repeat(auto-fit, minmax(14rem, 1fr));
  gap: 0.5rem;
  margin: 0;
  padding: 0;
}

li {
  display: grid;
  grid-template-columns: 1fr auto;
  align-content: start;
  gap: 0.25rem;
  margin: 0;
  padding: 0.45rem 0.6rem;
  border: 1px solid var(--border);
  border-radius: 9px;
  background: var(--muted);
  font-size: 0.83rem;
}

.lesson { color: var(--muted-foreground) }
.marks { display: flex; flex-wrap: wrap; grid-column: 1 / -1; gap: 0.1rem; font-size: 1rem }

.decisive { border-color: var(--proof) }
.decisive .lesson { color: var(--proof); font-weight: 700 }
