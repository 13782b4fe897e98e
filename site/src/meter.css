.meter { position: relative; padding-block: 1.6rem .3rem }

.track {
  display: flex;
  height: var(--meter-height, 1.75rem);
  overflow: hidden;
  border-radius: .35rem;
  background: var(--muted);
  box-shadow: inset 0 0 0 1px var(--border);
}

.band { transition: width .3s }
.finished { background: var(--finished) }
.started { background: var(--started) }
.cleared { background: var(--cleared) }

.waiting {
  background: repeating-linear-gradient(
    135deg,
    var(--waiting) 0 3px,
    color-mix(in srgb, var(--waiting) 30%, transparent) 3px 7px
  );
}

.ceiling-line {
  position: absolute;
  inset-block: 0;
  width: 2px;
  margin-left: -1px;
  background: var(--foreground);
  transition: left .3s;
}

.ceiling-line span {
  position: absolute;
  right: .5rem;
  font-size: .85rem;
  font-weight: 600;
  white-space: nowrap;
}

.ceiling-line.near-start span { right: auto; left: .5rem }

.legend {
  display: flex;
  flex-wrap: wrap;
  gap: .25rem 1.25rem;
  margin: 0;
  padding: 0;
  list-style: none;
  color: var(--muted-foreground);
  font-size: .85rem;
}

.legend:empty { display: none }
.legend li { margin: 0 }
.legend b { color: var(--foreground); font-weight: 500 }
.legend i { display: inline-block; width: .7rem; height: .7rem; margin-right: .4rem; border-radius: 2px }

@media (prefers-reduced-motion: reduce) {
  .band, .ceiling-line { transition: none }
}
