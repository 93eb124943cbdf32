.charts { display: grid; grid-template-columns: repeat(auto-fit, minmax(min(100%, 23rem), 1fr)); gap: 1.4rem; padding: 0.3rem }
rect { fill: var(--swatch) }
text { fill: var(--foreground); font-size: 11px }

.seedling { --swatch: #bddb6e }
.sapling { --swatch: #8cc152 }
.young { --swatch: #55a057 }
.prime { --swatch: #2f7047 }
.ancient { --swatch: #94895a }
.pressed { --swatch: #dfa11f }
.raw { --swatch: #9db36b }
.eaten { --swatch: #a8644a }

path { fill: none; stroke: var(--foreground); pointer-events: none }
path.inherited { stroke-dasharray: 2 2; opacity: 0.7 }
li.inherited::before { border: 1px dashed }
