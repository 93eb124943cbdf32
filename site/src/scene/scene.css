.scene { display: block; width: 100% }
.rain-good { --zenith: #6fb0d8; --horizon: #e2f0e8; --earth: #cfbb7c; --scrub: #bcb870; --moisture: 0.95 }
.rain-fair { --zenith: #86bfdc; --horizon: #fbecc9; --earth: #e2bb80; --scrub: #d6b576; --moisture: 0.7 }
.rain-dry { --zenith: #b5cdd2; --horizon: #fce3b4; --earth: #e6b87e; --scrub: #deae72; --moisture: 0.3 }
.rain-drought { --zenith: #efac6a; --horizon: #fde0a6; --earth: #e4a870; --scrub: #db9c63; --moisture: 0 }

.plot { fill: var(--scrub); stroke: var(--scrub); stroke-width: 8; stroke-linejoin: round; transition: fill 0.6s, stroke 0.6s }
.rested { fill: color-mix(in srgb, var(--scrub) 45%, #a9c46c) }

.fence { fill: none; stroke: #74492a; stroke-linecap: round; stroke-linejoin: round }
.rail { stroke-width: 1.3 }
.posts { stroke-width: 2.6 }
