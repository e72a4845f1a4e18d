.gallery > header { align-items: center; row-gap: 6px }
.periods { display: flex; flex-wrap: wrap; align-items: center; gap: 8px; color: var(--muted-foreground) }
.periods button { min-width: 2.2em; padding-inline: 0 }
.summary { margin: 0 0 0 auto; color: var(--muted-foreground) }

.body { display: grid; grid-template-columns: minmax(0, 1fr) 25em; gap: 16px; min-height: 178px; padding: 10px 14px }
.cards { display: flex; gap: 8px; margin: 0; padding: 2px; overflow-x: auto; list-style: none; scrollbar-width: thin }
/* The row fades out at its end, to show that it scrolls. */
.cards { padding-right: 32px; mask: linear-gradient(to left, transparent, black 32px) }
.cards li { display: flex; flex: none; margin: 0 }

/* The delay keeps a quick search from making the list blink. */
[aria-busy="true"] :is(.cards, .summary) { opacity: 0.35; transition: opacity 0.2s 0.25s }

.path {
  display: grid;
  align-content: center;
  justify-items: center;
  gap: 0;
  width: 9.6em;
  padding: 6px;
  border: 1px solid #ffffff14;
  border-radius: 10px;
  background: var(--night);
  line-height: 1.35;
}

.path:hover { border-color: #ffffff50 }
.path[aria-pressed="true"] { border-color: var(--tone); box-shadow: 0 0 0 1px var(--tone) }
.miniature { width: 100%; height: 6.2em; margin-bottom: 4px }
.path small { color: var(--muted-foreground) }
.more { height: auto }
strong { color: var(--tone); font-weight: 600 }

aside { display: grid; grid-column: -2; align-content: center; gap: 10px }
aside p { margin: 0; color: var(--muted-foreground) }
aside .account { color: var(--foreground) }
dl { display: flex; gap: 22px; margin: 0 }
dt { color: var(--muted-foreground); font-size: 0.85rem; font-weight: 400 }
sup { line-height: 0 }
dd { margin: 0; font-variant-numeric: tabular-nums }

@media (width < 860px) {
  .body { grid-template-columns: minmax(0, 1fr) }
  .summary { margin: 0 }
}

@media (width < 560px) {
  .periods .segmented { order: 1; width: 100% }
  .periods { display: contents }
  .periods span { display: none }
  .periods button { flex: 1; min-width: 0 }
  .summary { order: 2 }
  h2::after { content: ", by number of bounces" }
}
