.steps { margin: 0; padding: 0; list-style: none }

.step {
  display: grid;
  grid-template-columns: auto 1fr auto;
  gap: .5rem .85rem;
  align-items: start;
  margin: 0;
  padding: .8rem .6rem;
  border-bottom: 1px solid var(--border);
  break-inside: avoid;
}

.mark {
  display: grid;
  place-items: center;
  width: 1.6rem;
  height: 1.6rem;
  border-radius: 50%;
  background: var(--muted);
  font-size: .8rem;
  font-weight: 600;
}

.about { display: grid; gap: .1rem }
.about p { margin: 0 }
.cost { display: grid; justify-items: end; font-variant-numeric: tabular-nums }
small { color: var(--muted-foreground) }

.finished .mark { background: var(--finished); color: var(--background) }
.started .mark { background: var(--started); color: var(--background) }
.started .stage { color: var(--primary-text); font-weight: 500 }
.cleared .mark { background: var(--cleared) }
.waiting { background: color-mix(in srgb, var(--waiting) 9%, var(--card)) }
.waiting .mark { border: 1.5px dashed var(--waiting); background: none }
.withdrawn, .dropped, .turned_down { color: var(--muted-foreground) }
:is(.withdrawn, .dropped, .turned_down) :is(strong, b) { font-weight: 400; text-decoration: line-through }

.step :global(.step-buttons) { display: flex; grid-column: 4; justify-content: end; gap: .25rem; width: 7.25rem }

.bundle { margin: .6rem 0; border: 1px solid var(--input); border-radius: var(--radius); overflow: clip }
.bundle .step:last-child { border-bottom: 0 }
.bundle > header {
  display: grid;
  grid-template-columns: 1fr auto;
  gap: .25rem .85rem;
  align-items: start;
  padding: .7rem .6rem;
  border-bottom: 1px solid var(--border);
  background: var(--muted);
  break-inside: avoid;
  break-after: avoid;
}
.bundle h3 { margin: 0; font-size: 1rem }
.bundle > header :global(.step-buttons button:not(:hover)) { background: var(--card); box-shadow: inset 0 0 0 1px var(--border) }
.bundle > header :global(.step-buttons) { display: flex; grid-column: 3; justify-content: end; width: 7.25rem }

@media (max-width: 36rem) {
  .step { row-gap: 0 }
  .about { grid-row: span 2 }
  .step :global(.step-buttons) { grid-column: 3; width: auto }
  .bundle > header :global(.step-buttons) { grid-column: 2; width: auto }
}
