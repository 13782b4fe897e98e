.repairs { display: grid; grid-template-columns: repeat(auto-fill, minmax(min(100%, 26rem), 1fr)); gap: 1rem }

.repair { --meter-height: .75rem; position: relative; display: grid; gap: .5rem }
.repair > :global(*) { margin: 0 }
.repair:hover { border-color: var(--primary) }
.needs-answer { border-color: var(--waiting) }
.repair header { display: grid; grid-template-columns: auto 1fr auto; gap: .75rem; align-items: start }
.repair h2 { margin: 0; font-size: 1.05rem }
.repair a { color: inherit; text-decoration: none }

/* The title's link covers the whole card. */
.repair a::after { content: ""; position: absolute; inset: 0 }

.kind {
  display: grid;
  place-items: center;
  width: 2.6rem;
  height: 2.6rem;
  border-radius: var(--radius);
  background: color-mix(in srgb, var(--primary) 10%, transparent);
  color: var(--primary-text);
  font-size: 1.2rem;
}
