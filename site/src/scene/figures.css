.shadow { fill: #5b3a1a; opacity: 0.2 }
.mirrored { transform: scaleX(-1) }

.tree { --leaves: #3f6b3a; --light-leaves: #5d8a48 }
.shade-1 { --leaves: #47713a; --light-leaves: #68924a }
.shade-2 { --leaves: #38633d; --light-leaves: #55834c }
.sapling { --leaves: #63a23f; --light-leaves: #93c85a }
.young { --leaves: #4a8a3c; --light-leaves: #72ac4f }
.ancient { --leaves: #74794a; --light-leaves: #92945c }

.growth { transition: scale 0.6s }
.young .growth { scale: 0.88 }
.trunk { fill: #5a3d28 }
.leaves { fill: var(--leaves); transition: fill 0.6s }
.light-leaves { fill: var(--light-leaves); transition: fill 0.6s }
.fruit { fill: #f4cb45 }
.shoot { fill: #8ed24a; stroke: #3c7a2a; stroke-width: 1.2; stroke-linejoin: round }
.dead-wood { display: none; fill: none; stroke: #6e5a46; stroke-width: 1.6; stroke-linecap: round }
.ancient .dead-wood { display: inline }
.stump path { fill: #94785c }

.goat { --coat: #fffaf0; --outline: #4a3626; stroke-linecap: round; stroke-linejoin: round }
.coat-1 { --coat: #2b2320; --outline: #120d0b }
.coat-2 { --coat: #b9642c }
.hide { fill: var(--coat); stroke: var(--outline); stroke-width: 0.6 }
.legs { fill: none; stroke: var(--coat); stroke-width: 1.6 }
.horns { fill: none; stroke: var(--outline); stroke-width: 1.1 }

@media (prefers-reduced-motion: no-preference) {
  .seedling .growth { animation: sprout 0.5s ease-out }
  .head { transform-origin: 4px -9px; animation: nibble 5s steps(1) infinite }
}

@keyframes sprout { from { scale: 0 } }

@keyframes nibble {
  60%, 76% { rotate: 40deg }
  68%, 84% { rotate: 52deg }
  92% { rotate: 0deg }
}
