.shapes { display: flex; flex-wrap: wrap; gap: 2px }

svg { width: 1.6rem; height: 1.2rem }
polygon { fill: none; stroke: currentColor; stroke-width: 36 }
[aria-pressed="true"] polygon { fill: var(--cloth); stroke: var(--ball) }
