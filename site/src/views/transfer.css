.collection-buttons { display: grid; margin-top: auto; padding-top: 0.5rem }
.collection-buttons button { justify-content: start }

.import { width: min(42rem, 100vw - 2rem); max-width: none }
textarea { width: 100%; height: 19rem; max-height: 50dvh; font-family: ui-monospace, "DejaVu Sans Mono", monospace }
.end { margin-left: auto }

/* Its room is kept, so that the buttons stay where they are when the reading ends. */
.reading { min-height: 1lh }
.reading p { margin: 0 }
