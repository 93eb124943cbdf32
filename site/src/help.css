.help { width: min(48rem, 100vw - 1rem); max-width: none }
h2 { outline: none }
dl { display: grid; grid-template-columns: repeat(auto-fit, minmax(min(100%, 18rem), 1fr)); gap: 1rem 1.6rem; margin-block: 1rem }
dl div { display: block }
dt { color: var(--clay); font: 700 1.1rem var(--font-heading) }
