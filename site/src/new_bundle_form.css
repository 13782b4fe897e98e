.add-bundle { display: flex; flex-wrap: wrap; align-items: center; gap: .5rem .75rem; margin-top: 1rem }
form { flex: 1; min-width: 0; max-width: none }

.bundled-step {
  display: grid;
  grid-template-columns: minmax(0, 1fr) 8rem;
  gap: .5rem .75rem;
  align-items: start;
  padding-top: .85rem;
  border-top: 1px solid var(--border);
}

.reason:last-child { grid-column: span 2 }
.reason input { width: 100% }
