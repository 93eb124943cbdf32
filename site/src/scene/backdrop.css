/* The colors that follow the rain are set in scene.css. */
.zenith { stop-color: var(--zenith); transition: stop-color 0.6s }
.horizon { stop-color: var(--horizon); transition: stop-color 0.6s }
.earth { fill: var(--earth); transition: fill 0.6s }
.cloud, .snow { fill: #fff; opacity: var(--moisture); transition: opacity 0.6s }

.sun { fill: #fff6d0 }
.halo { opacity: 0.35 }
.atlas { fill: #a596ad }
.foothills { fill: #c79a76 }
.wall-0 { fill: #bb6a44 }
.wall-1 { fill: #a85a3a }
.wall-2 { fill: #cc7f55 }
.door { fill: #4e2a1c }
.whitewash { fill: #fbf3e2 }
.blue-door { fill: #2f5c9e }
.jar { fill: #d9931c; stroke: #7d4d0c; stroke-width: 0.8 }
.hay { fill: #f3d36b; stroke: #b58a2a }
