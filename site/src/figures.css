.figures { display: grid; grid-template-columns: repeat(4, 1fr); gap: 1rem; margin: 0 }
.figures div { display: block }
dt { color: var(--foreground); font-weight: 500 }
dd { margin: 0; font-size: .85rem }
.amount { font-size: 1.9rem; font-weight: 650; line-height: 1.25; letter-spacing: -.02em }

@media (max-width: 48rem) {
  .figures { grid-template-columns: 1fr 1fr }
  .amount { font-size: 1.4rem }
}
