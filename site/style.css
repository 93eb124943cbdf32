@import "stet/look";

@palette { color: #a8492a; gray: warm }

/* The frame and the shared colors are here. Each part's own styles are beside its views. */
:root {
  --background: light-dark(#f7eedd, #1d1712);
  --card: light-dark(#fffcf5, #28201a);
  --popover: var(--card);
  --border: light-dark(#e6d8be, #42362b);
  --leaf: light-dark(#47793a, #8fc071);
  --clay: light-dark(#b0502d, #ec9570);
  --oil: light-dark(#a87108, #ecbb4f);
  --indigo: light-dark(#3a5a9b, #93b0ec);
  --plum: light-dark(#7d3f86, #d7a3e0);
  --font-heading: "Iowan Old Style", "Palatino Linotype", Palatino, Georgia, "Liberation Serif", serif;
}

h1, h2, h3, p, dl, dd, figure { margin: 0 }
h1, h2, h3 { font-family: var(--font-heading); letter-spacing: 0 }
h2 { font-size: 1.35rem }
h3 { font-size: 1.15rem }

.page { max-width: 92rem; margin-inline: auto; padding: 0 1.25rem 2rem }
.masthead { display: flex; flex-wrap: wrap; align-items: center; gap: 0 0.25rem; padding-block: 0.6rem }
.masthead h1 { margin-inline-end: auto; color: var(--clay); font-size: 1.8rem }
.panel { border: 1px solid var(--border); border-radius: 0.8rem; background: var(--card) }

main { display: grid; grid-template-columns: minmax(0, 1fr); gap: 0.8rem 1.1rem; align-items: start }
.valley { overflow: hidden }
.desk { padding: 0.8rem 1rem 1rem }
.records { padding: 0.1rem 0.7rem 0.7rem }
.records tr { --row-background: var(--card) }
.records :is(table, th) { background: var(--card) }
.records [role=tabpanel] { margin: 0; padding: 0.7rem 0 0 }
.note { margin-top: 0.6rem; color: var(--muted-foreground); font-size: 0.8rem }

.news { min-height: 4.1rem; padding: 0.55rem 0.9rem; font-size: 0.9rem; line-height: 1.45 }
.news strong { font: 700 1.1rem var(--font-heading) }

.legend { display: flex; flex-wrap: wrap; justify-content: center; gap: 0.1rem 0.8rem; margin: 0.2rem 0 0; padding: 0; list-style: none; font-size: 0.78rem }
.legend li { margin: 0 }
.legend li::before { content: ""; display: inline-block; width: 0.8em; height: 0.8em; margin-inline-end: 0.35em; border-radius: 2px; background: var(--swatch) }

/* The notice of a damaged save stays at the top of the window, and the rest keeps clear of it. */
:root { --notice-room: 0rem }
:root:has(.damage) { --notice-room: 3rem; scroll-padding-top: 4.5rem }

/* On a wide screen, the budget stays in view while the rest scrolls. */
@media (min-width: 60rem) {
  main { grid-template-columns: minmax(0, 1fr) 24.5rem; grid-template-rows: auto 1fr }
  .desk { grid-area: 1 / 2 / 3; position: sticky; top: calc(var(--notice-room) + 0.5rem); max-height: calc(100dvh - var(--notice-room) - 1rem); overflow-y: auto }
}

/* On any other, the count of votes floats over the cards, and the focus keeps clear of it. */
@media (width < 60rem) {
  :root { scroll-padding-bottom: 4rem }
}

@media (max-width: 36rem) {
  .page { padding-inline: 0.6rem }
  .masthead h1 { font-size: clamp(1rem, 5.2vw, 1.6rem) }
  .masthead button { padding-inline: 0.45rem }
  .records [role=tablist] { column-gap: clamp(0.65rem, 25vw - 4.35rem, 1.25rem) }
}
