.household, .tally, .recount { --vote: var(--leaf); background: color-mix(in srgb, var(--vote) 8%, var(--card)); border-radius: 0.6rem; transition: background-color 0.3s }
.against { --vote: var(--clay) }

.assembly { display: grid; grid-template-columns: repeat(auto-fill, minmax(max(9.6rem, 18%), 1fr)); gap: 0.45rem; margin: 0; padding: 0; list-style: none }
.household { position: relative; display: grid; grid-template: auto auto 1fr / 2rem 1fr; column-gap: 0.3rem; margin: 0; padding: 0.5rem; line-height: 1.3 }
.household.against { box-shadow: inset 0 0 0 1px color-mix(in srgb, var(--vote) 50%, transparent) }
.face { grid-row: span 2 }
.household:hover { box-shadow: inset 0 0 0 2px var(--vote) }
.name { position: static; padding: 0; background: none; font-size: 0.8rem; font-weight: 600; text-align: start }
.name::after { content: ""; position: absolute; inset: 0; cursor: pointer }
.vote { color: var(--vote); font-size: 0.82rem; font-weight: 700 }
q, small { grid-column: 1 / -1 }
/* There's room for three lines, so that a change of mind doesn't move the buttons below. */
q { min-height: 3.6em; margin-block: 0.4rem; font: italic 0.95rem / 1.2 var(--font-heading) }
q.indifferent, small { color: var(--muted-foreground) }
small { font-size: 0.7rem }
.owed { color: var(--plum); font-weight: 700 }

/* It's positioned so as to lie over the name's button, which covers the card. */
.pledge { position: relative; grid-column: 1 / -1; display: grid; grid-template-columns: auto 1fr auto; align-items: center; gap: 0.15rem; min-width: 0; margin: 0.3rem 0 0; padding: 0; border: 0 }
.pledge legend { margin: 0 0 0.15rem; padding: 0; color: var(--muted-foreground); font-size: 0.7rem; font-weight: 400 }
.pledge input { width: 100%; min-width: 0; height: 1.75rem; min-height: 0; padding: 0 0.2rem; text-align: center; appearance: textfield }
.pledge input::-webkit-inner-spin-button { appearance: none }
.pledge.made input { border-color: var(--plum); color: var(--plum); font-weight: 700 }

.recount { position: sticky; bottom: 0.4rem; margin-top: 0.45rem; padding: 0.45rem; border: 1px solid var(--vote); color: var(--vote); font-weight: 700; text-align: center }
@media (min-width: 60rem) { .recount { display: none } }
@media (pointer: coarse) {
  .pledge button { width: 2.25rem; min-width: 0 }
  .pledge :is(button, input) { height: 2.5rem }
}

.tally { padding: 0.5rem 0.6rem; text-align: center }
.hands { display: grid; grid-template-columns: repeat(15, 1fr); padding-inline-end: 0.4rem }
.hands div { margin-inline-end: -0.4rem; transition: filter 0.3s }
.lowered { filter: grayscale(0.8) opacity(0.55) }
.outcome { margin-top: 0.3rem; color: var(--vote); font-weight: 700 }
.hint { text-wrap: balance; min-height: 2.6em; font-size: 0.78rem; line-height: 1.3 }
