.family { width: min(60rem, 100vw - 1rem); max-width: none }
header { display: grid; grid-template-columns: 3.4rem 1fr auto; align-items: center; gap: 0.8rem }
.belongings { color: var(--muted-foreground) }
.halves { display: grid; grid-template-columns: repeat(auto-fit, minmax(min(100%, 24rem), 1fr)); gap: 1.5rem }
.weighing h3 { margin-bottom: 0.5rem }
.weighing :global(tbody tr:last-child) { font-weight: 700 }
q { font-style: italic; font-weight: 400 }

@media (max-width: 36rem) {
  .family { padding-inline: 0.9rem }
  .weighing :global(td), .weighing :global(th) { min-width: 0; padding-inline: 0.25rem }
}

@media (width < 24rem) {
  .weighing :global(td) { font-size: 0.875rem }
  .weighing :global(th), .weighing :global(th *) { white-space: normal }
}
