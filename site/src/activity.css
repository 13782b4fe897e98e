form { display: grid; grid-template-columns: minmax(0, 1fr) auto; gap: .5rem; align-items: start }
textarea { min-height: 0 }
form button { margin: 0 }

.activity { margin: .5rem 0 0 .25rem; padding: 0; list-style: none }
li { position: relative; margin: 0; padding: 0 0 .7rem 1rem; border-left: 1px solid var(--border) }
li:last-child { border-color: transparent }

li::before {
  content: "";
  position: absolute;
  top: .4rem;
  left: -4px;
  width: 7px;
  height: 7px;
  border-radius: 50%;
  background: var(--input);
}

.message::before { background: var(--primary) }
p { margin: 0 }

/* A mark has a column of its own, where no name can be drawn, and a name can't begin a new line. */
.heading { display: flex; align-items: baseline; gap: .5rem }
.side { flex: none; justify-content: center; min-width: 6.25em }
.deed b { white-space: normal }

.when { color: var(--muted-foreground); font-size: .75rem }

.bubble {
  margin-block: .25rem .1rem;
  padding: .5rem .75rem;
  border: 1px solid var(--border);
  border-radius: var(--radius);
  background: var(--card);
}

.mine .bubble { border-color: transparent; background: color-mix(in srgb, var(--primary) 10%, var(--card)) }
