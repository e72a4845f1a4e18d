.talk { display: flex; flex: 0 0 10.5em; flex-wrap: wrap; gap: 6px 14px; padding: 10px 14px }
.talk:has(.slides, .notice) { flex-basis: 100% }
.notice { flex-basis: 100%; margin: 0 }

.commands { display: grid; align-content: start; gap: 4px; width: 8.3em }
.commands h2 { margin-bottom: 4px }
.commands button { justify-content: start }

.slides { position: relative; flex: 1 1 0; flex-wrap: nowrap; gap: 8px; min-width: 0; padding: 2px; overflow-x: auto; scrollbar-width: thin }

/* The card has its own frame, and the handle that drags it lies in its corner. */
.slides > :global(li) { position: relative; flex: none; gap: 0; padding: 0; border: 0; background: none }
.slides > :global(li > button) { position: absolute; z-index: 1; top: 3px; right: 3px; margin: 0 }

@media (width < 1100px) {
  .talk { flex-basis: 100% }
  .commands { display: flex; flex-wrap: wrap; align-items: center; width: 100% }
  .commands h2 { margin: 0 10px 0 0 }
}
