@import "stet/look";
@palette { color: #e8b04a; gray: cool }

:root {
  --font-heading: "Iowan Old Style", "Palatino Linotype", Georgia, serif;
  --dial: clamp(104px, 19vmin, 160px);
  --glass: rgb(16 22 24 / 0.88);
  --raised: 0 0 0 1px rgb(255 255 255 / 0.12), 0 6px 20px rgb(0 0 0 / 0.4);
}

html, body { height: 100%; overflow: hidden; background: #18211c; }
main > canvas { position: fixed; inset: 0; width: 100%; height: 100%; }

/* Fingers may scroll the dialog, and nothing more. A magnified page could hide every control. */
* { touch-action: none; }
dialog, dialog * { touch-action: pan-y; }

/* The controls float over the field, and the gaps between them let the pointer through. */
.controls {
  position: fixed;
  inset: clamp(8px, 2.5vmin, 20px);
  display: grid;
  grid-template: "top top top" minmax(0, 1fr) "land tools calendar" auto / auto 1fr auto;
  align-items: end;
  gap: 8px;
  color: var(--foreground);
  pointer-events: none;
  -webkit-user-select: none;
  user-select: none;
}

.top { grid-area: top; align-self: stretch; display: flex; justify-content: space-between; align-items: start; gap: 8px; }
.hand { grid-area: tools; display: flex; flex-direction: column; align-items: center; gap: 8px; }
.controls section { display: grid; justify-items: center; gap: 8px; }
.dial, .bar, .cut, .notice { background: var(--glass); box-shadow: var(--raised); pointer-events: auto; }

.dial {
  position: relative;
  display: grid;
  place-items: center;
  width: var(--dial);
  height: var(--dial);
  border-radius: 50%;
  cursor: grab;
}

.dial:active { cursor: grabbing; }
.bar { display: flex; align-items: center; gap: 2px; padding: 4px; border-radius: 99px; }
.bar button { padding-inline: 12px; border: 0; border-radius: 99px; background: none; box-shadow: none; }
.bar button:hover { background: rgb(255 255 255 / 0.12); }
.bar button[aria-pressed="true"] { background: #e8b04a; color: #141a1c; }
.controls button.pill { flex: none; min-height: 30px; height: 30px; padding: 0 12px; border: 0; border-radius: 99px; background: rgb(255 255 255 / 0.14); font-size: inherit; }
.controls button.pill:enabled:hover { background: rgb(255 255 255 / 0.24); }

.notice { position: fixed; top: 40%; left: 50%; translate: -50%; padding: 1em 1.5em; border-radius: 12px; color: white; }

@media (width < 540px), (width < 720px) and (height >= 480px) {
  .top { flex-direction: column; justify-content: start; }
}

@media (width < 560px) {
  .controls { grid-template: "top top top" minmax(0, 1fr) "tally tally tally" auto "land . calendar" auto "tools tools tools" auto / auto 1fr auto; }
  .hand { display: contents; }
}
