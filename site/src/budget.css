.budget { display: grid; gap: 0.7rem }
header { display: flex; align-items: center; justify-content: space-between }
fieldset { display: grid; gap: 0.6rem; margin: 0; padding: 0; border: 0; min-width: 0 }
footer { display: flex; flex-wrap: wrap; gap: 0.5rem }
footer button { flex: 1; min-height: 2.6rem; padding-inline: 0 }
.segmented { display: flex; flex-wrap: wrap; width: 100% }
.segmented button { flex: 1 }

/* Buttons that don't fit in a row wrap, and don't shrink. The ways of sharing do that in pairs. */
@media (width < 22.5rem) {
  footer button { flex-basis: 100% }
  .segmented button { flex-basis: 40% }
}

.line-fences { --line: var(--leaf) }
.line-fodder { --line: var(--clay) }
.line-presses { --line: var(--oil) }
.line-dividend { --line: var(--indigo) }
.line-pledges { --line: var(--plum) }

.chest { display: flex; flex-wrap: wrap; justify-content: space-between; gap: 0.3rem; font-size: 0.85rem }
.portions { display: flex; width: 100%; height: 0.7rem; border-radius: 1rem; overflow: hidden; background: var(--accent) }
.portions span { background: var(--line); transition: width 0.15s }
.prospect { font-size: 0.76rem; text-align: center }

.spending, .pledges { display: grid; grid-template-columns: 1fr auto auto; align-items: baseline; column-gap: 0.6rem; font-variant-numeric: tabular-nums }
.spending label, .pledges h3 { display: block; font: inherit; font-weight: 600 }
.spending label::before, .pledges h3::before { content: ""; display: inline-block; width: 0.6em; height: 0.6em; margin-inline-end: 0.5em; rotate: 45deg; background: var(--line) }
.spending small, .pledges small, .slider { grid-column: 1 / -1 }
.spending small, .pledges small, .change { color: var(--muted-foreground); font-size: 0.76rem }
.pledges button { grid-column: 2 / -1 }
.pledges .danger { grid-column: 1 / -1; color: var(--clay); font-size: 0.76rem; font-weight: 600 }
.slider { display: flex; align-items: center; gap: 0.2rem; margin: 0 -0.4rem -0.2rem }
.slider input { flex: 1; min-width: 0; --primary: var(--line); --ring: var(--line) }
