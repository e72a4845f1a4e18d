.guide { width: min(58rem, 100vw - 2rem); max-width: none; background: var(--slate) }
header { display: flex; align-items: center; justify-content: space-between; gap: 12px }
h2 { margin: 0; font-family: var(--font-heading); font-size: 1.5rem; font-weight: 500 }
h3 { margin: 16px 0 4px; color: var(--ball); font-size: 1rem }
p, ul { margin: 0; line-height: 1.55 }
p + p { margin-top: 6px }
.text :global(dl.shortcuts > *) { padding-block: 2px }
.text { display: grid; grid-template-columns: 3fr 2fr; gap: 0 36px; margin: 0 }

@media (width < 700px) {
  .text { grid-template-columns: 1fr }
}
