.chart { display: block; width: 100% }
text { fill: var(--muted-foreground); font-size: 11px }
.gridline { stroke: var(--border) }
.zero { stroke: var(--muted-foreground) }

.actual { --swatch: var(--indigo) }
.unchanged { --swatch: var(--input) }
polyline { fill: none; stroke: var(--swatch); stroke-width: 2.5; stroke-linejoin: round }
polyline.unchanged { stroke-width: 1.8; stroke-dasharray: 4 3 }
circle { fill: var(--indigo) }

@media (max-width: 36rem) {
  text { font-size: 13px }
}
