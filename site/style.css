@import "stet/look";

@palette { color: #f2b84b; gray: cool }

:root {
  --font-heading: "Iowan Old Style", "Palatino Linotype", Palatino, Georgia, serif;
  --font-size: 14px;
  --night: #0a0f16;
  --slate: #111923;
  --cloth: #0c3531;
  --wall: #cfe3dc;
  --ball: #ffd98a;
  --cue: #ffb52e;
  --twin: #4cc9ff;
  --order: #6be5b4;
  --chaos: #f06e82;
}

.is-stable { --tone: var(--order) }
.is-unstable { --tone: #ff8a9b }
.is-neutral { --tone: #b8c4ff }

html, body { background: var(--night) }

main {
  display: grid;
  grid-template-columns: minmax(0, 1fr);
  gap: 12px;
  /* The pictures keep their shape, so it's the page's width that makes them fit a low window. */
  max-width: max(1230px, 300dvh - 1120px);
  margin-inline: auto;
  padding: 12px 16px;
  background: none;
}

.masthead { display: flex; flex-wrap: wrap; align-items: center; gap: 8px 24px }
.toolbar { display: flex; margin-left: auto }
h1 { margin: 0; font-size: 1.5rem; font-weight: 500 }

.panels { display: grid; grid-template-columns: repeat(2, minmax(0, 1fr)); gap: 12px }
/* A talk with no slides is only its buttons, which leave room beside them for the closed paths. */
.shelves { display: flex; flex-wrap: wrap; gap: 12px }
.shelves > .gallery { flex: 1 1 0 }

.panel { border: 1px solid #ffffff12; border-radius: 12px; background: var(--slate); container-type: inline-size }
.panel h2 { margin: 0; font-size: 1.1rem; font-weight: 500 }
.panel > :is(header, footer) { display: flex; flex-wrap: wrap; align-items: center }
.panel > header { gap: 0 14px; min-height: 38px; padding: 8px 14px 0 }
.panel > footer { gap: 8px 14px; padding: 4px 14px 10px }
.panel :is(select, input[type="number"]) { min-height: 0; height: 2rem; padding-block: 0 }
.panel select { width: auto }

label.inline {
  display: flex;
  align-items: center;
  gap: 6px;
  color: var(--muted-foreground);
  font-weight: 400;
  white-space: nowrap;
}

.grow { flex: 1 0 12em }
.grow input { flex: 1; width: 0 }

/* A stage is a pile of drawings of the same size. */
.stage { position: relative; aspect-ratio: 3 / 2; font-size: 15px; user-select: none }
.stage > :is(svg, canvas) { position: absolute; inset: 0; width: 100%; height: 100%; overflow: visible }

/* A stage's text shrinks with its drawing, so a small one needs larger text. */
@container (width < 460px) {
  .stage { font-size: 19px }
}

@media (width < 1200px) {
  .masthead .shapes { order: 1; flex-basis: 100% }
}

@media (width < 860px) {
  main { padding: 10px }
  .panels { grid-template-columns: minmax(0, 1fr) }
}

@media (width < 460px) {
  .masthead { column-gap: 0 }
  h1 { font-size: 1.2rem }
}
