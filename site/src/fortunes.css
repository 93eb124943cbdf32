.fortunes :global(td) { padding-block: 0.15rem }
.sparkline { display: block; width: 15rem; max-width: 100%; color: var(--leaf) }
.falling { color: var(--clay) }
polygon { fill: currentColor; stroke: currentColor; opacity: 0.2 }
polyline { fill: none; stroke: currentColor; stroke-width: 1.6; stroke-linejoin: round }
