.welcome {
  display: grid;
  grid-template-columns: minmax(0, 1fr) 24rem;
  gap: 1.5rem 5rem;
  align-content: center;
  max-width: 68rem;
  min-height: 100dvh;
  margin-inline: auto;
  padding: 2rem 1.25rem;
}

.door { grid-area: 1 / 2 / 3; align-self: center }
.name { display: flex; align-items: center; gap: .5rem; color: var(--primary-text); font-size: 1.2rem; font-weight: 700 }
h1 { margin-top: 1rem; font-size: clamp(1.8rem, 4vw, 2.5rem); line-height: 1.1 }
ol { display: grid; gap: .6rem; margin-top: 2rem; font-size: 1.05rem }
li b { display: block }
li::marker { color: var(--primary-text); font-weight: 700 }

@media (max-width: 56rem) {
  .welcome { grid-template-columns: minmax(0, 1fr) }
  .door { grid-area: auto }
}
