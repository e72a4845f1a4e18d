.talk { display: flex; flex: 0 0 10.5em; flex-wrap: wrap; gap: 6px 14px; padding: 10px 14px }
.talk:has(.slides, .notice) { flex-basis: 100% }
.notice { flex-basis: 100%; margin: 0 }

.commands { display: grid; align-content: start; gap: 4px; width: 8.3em }
.commands h2 { margin-bottom: 4px }
.commands button { justify-content: start }

.slides { display: flex; flex: 1 1 0; gap: 8px; margin: 0; padding: 2px; overflow-x: auto; list-style: none; scrollbar-width: thin }
.slide { display: grid; gap: 4px; width: 14em; padding: 6px; border: 1px solid #ffffff14; border-radius: 10px; background: var(--night) }
.slide:hover { border-color: #ffffff50 }
.slide.is-current { border-color: var(--cue); box-shadow: 0 0 0 1px var(--cue) }

.show { position: relative; padding: 0 }
.show svg { display: block; width: 100%; height: 5.2em }
.number { position: absolute; top: 0; left: 4px }
.badge { position: absolute; right: 0; bottom: 0 }

polygon { vector-effect: non-scaling-stroke; stroke-linejoin: round }
.cloth { fill: var(--cloth); stroke: #cfe3dc80 }
.route { fill: none; stroke: var(--tone); stroke-width: 1.5 }

@media (width < 1100px) {
  .talk { flex-basis: 100% }
  .commands { display: flex; flex-wrap: wrap; align-items: center; width: 100% }
  .commands h2 { margin: 0 10px 0 0 }
}
