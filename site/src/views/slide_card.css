.slide { display: grid; gap: 4px; width: 16.5em; padding: 6px; border: 1px solid #ffffff14; border-radius: 10px; background: var(--night) }
.slide:hover { border-color: #ffffff50 }
.slide.is-current { border-color: var(--cue); box-shadow: 0 0 0 1px var(--cue) }

.show { position: relative; padding: 0 }
.miniature { display: block; width: 100%; height: 5.2em }
.number { position: absolute; top: 0; left: 4px }
.badge { position: absolute; right: 0; bottom: 0 }

input { min-height: 0; height: 1.9rem; padding-block: 0 }
.tools { display: flex; align-items: center }
.tools select { flex: 1; height: 1.9rem }
