.prompt {
  --tone: var(--primary);
  display: flex;
  flex-wrap: wrap;
  align-items: center;
  gap: .75rem 1.5rem;
  padding: 1rem 1.25rem;
  border: 1px solid color-mix(in srgb, var(--tone) 35%, var(--card));
  border-radius: calc(var(--radius) + 4px);
  background: color-mix(in srgb, var(--tone) 9%, var(--card));
}

.waiting { --tone: var(--waiting) }
.ready { --tone: #1f9d55 }
.words { flex: 1 1 20rem; overflow-wrap: anywhere }
h2 { margin: 0 0 .15rem; font-size: 1.05rem }
p { margin: 0 }

/* A button may draw a dialog beside itself, which these rules leave like any other. */
.row > :global(button:not(.primary, :hover)) { background: var(--card); box-shadow: inset 0 0 0 1px var(--border) }
@media print {
  .row { display: contents }
  .row > :global(:not(dialog)) { display: none }
}
