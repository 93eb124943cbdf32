.look-back { display: flex; flex-wrap: wrap; align-items: center; gap: 0.5rem 1rem; padding: 0.7rem 0.9rem 0 }
.look-back button { min-width: 8.5rem }
.look-back [type=range] { flex: 1 1 8rem; width: auto }

.verdict { display: grid; gap: 0.6rem }
h2 { color: var(--clay); font-size: 2.1rem; line-height: 1.05; outline: none }
.last-cut { color: var(--clay); font-weight: 600 }
.unpaid { color: var(--plum); font-weight: 600 }
ul { display: grid; gap: 0.45rem; margin: 0.3rem 0; padding: 0; list-style: none }
li { --mark: var(--clay); display: grid; grid-template-columns: 4.2rem 1fr; align-items: center; margin: 0; padding: 0.6rem 0.7rem; border-radius: 0.6rem; background: color-mix(in srgb, var(--mark) 10%, var(--card)) }
.met { --mark: var(--leaf) }
.mark { grid-row: span 2; color: var(--mark); font: italic 700 1.1rem var(--font-heading) }
