.kinds { display: grid; grid-template-columns: repeat(4, 1fr); gap: .5rem }

.kinds label {
  position: relative;
  display: flex;
  flex-direction: column;
  align-items: center;
  gap: .25rem;
  padding: .75rem .25rem;
  border: 1px solid var(--input);
  border-radius: var(--radius);
}

.kinds :global(svg) { width: 1.5rem; height: 1.5rem }

/* The radio button covers its tile unseen, so it keeps its keys and its focus. */
.kinds input { position: absolute; inset: 0; width: 100%; height: 100%; opacity: 0; cursor: pointer }
.kinds label:has(:focus-visible) { outline: 2px solid var(--ring); outline-offset: 2px }

.kinds label:has(:checked) {
  border-color: var(--primary);
  background: color-mix(in srgb, var(--primary) 9%, transparent);
  color: var(--primary-text);
}

.ceiling {
  display: grid;
  gap: .5rem;
  padding: 1rem;
  border-radius: var(--radius);
  background: color-mix(in srgb, var(--primary) 7%, transparent);
}

.ceiling :global(.input) { max-width: 12rem; font-size: 1.5rem; font-weight: 600 }
