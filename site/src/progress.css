.hopes { display: flex; gap: 1.4rem; margin: 0 1rem 0 0; padding: 0; list-style: none; font-size: 0.78rem }
.hopes li { display: flex; flex-wrap: wrap; align-content: end; justify-content: space-between; gap: 0.15rem 0.6rem; margin: 0 }
.hopes span { color: var(--muted-foreground) }
.hope-grove { --hope: var(--leaf) }
.hope-oil { --hope: var(--oil) }
.hope-families { --hope: var(--indigo) }
.track { width: 100%; height: 0.3rem; border-radius: 1rem; overflow: hidden; background: var(--border) }
.track div { height: 100%; background: var(--hope); transition: width 0.4s }

.timeline { display: flex; gap: 1px; height: 0.7rem; margin-top: 1px }
.timeline span { flex: 1; background: var(--stripe, var(--border)) }
.rain-good { --stripe: #35649f }
.rain-fair { --stripe: #86b4cf }
.rain-dry { --stripe: #e3ab50 }
.rain-drought { --stripe: #b5452a }

@media (max-width: 78rem) {
  .hopes { order: 1; width: 100%; margin: 0.3rem 0 0.1rem; gap: 0.8rem }
  .hopes li { flex: 1 }
}

@media (max-width: 36rem) {
  .hopes span { width: 100%; line-height: 1.2 }
}
