.portrait { display: block; width: 100% }
.cloth-0 { --robe: #3a5a9b; --wrap: #e0a52c }
.cloth-1 { --robe: #8a5a3a; --wrap: #c2453a }
.cloth-2 { --robe: #4f7d5a; --wrap: #e9c9a0 }
.cloth-3 { --robe: #b5613a; --wrap: #2f7f86 }
.cloth-4 { --robe: #74507f; --wrap: #e08a8a }
.cloth-5 { --robe: #c39a45; --wrap: #4a5fa5 }
.skin-0 { --skin: #d9a273 }
.skin-1 { --skin: #bd8152 }
.skin-2 { --skin: #a06a42 }

.robe { fill: var(--robe) }
.wrap { fill: var(--wrap) }
.skin { fill: var(--skin) }
.beard { fill: #6d625a }
.turban { fill: color-mix(in srgb, var(--wrap) 30%, #fff8ea); stroke: #a8977c; stroke-width: 0.6 }
.sleeve, .coins, .features { fill: none; stroke-linecap: round; stroke-linejoin: round }
.sleeve { stroke: var(--robe); stroke-width: 6.5 }
.coins { stroke: #fff3c8; stroke-width: 1.8; stroke-dasharray: 0 3 }
.features { stroke: #33200f; stroke-width: 1.3 }

.arm { translate: 0 46px }
.raised .arm { translate: 0 0 }

@media (prefers-reduced-motion: no-preference) {
  .arm { transition: translate 0.3s ease-out }
}
