/* Its size keeps it under a third of the window, beside the title or below it. */
.cut {
  display: grid;
  grid-template: auto minmax(0, 1fr) auto / minmax(0, 1fr);
  flex: 0 1 auto;
  width: min(660px, 66vw);
  min-width: 0;
  height: min(280px, 44vh);
  min-height: 0;
  max-height: 100%;
  border-radius: 18px;
  font-size: 14px;
}

header { display: flex; align-items: center; gap: 10px; padding: 6px 6px 6px 16px; }
strong { font: 1.3em var(--font-heading); white-space: nowrap; }
p { margin: 0; line-height: 1.15; font-variant-numeric: tabular-nums; }
button { margin-left: auto; }

.picture { position: relative; display: flex; justify-content: space-between; padding: 4px; }
canvas { position: absolute; inset: 0; width: 100%; height: 100%; }
b { z-index: 1; width: 1.45em; height: 1.45em; border-radius: 50%; background: #f0c03c; color: #141a1c; line-height: 1.45; text-align: center; }

ul { display: flex; justify-content: center; gap: 1.4em; margin: 0; padding: 5px 8px; list-style: none; font-size: 0.92em; }
li { display: flex; align-items: center; gap: 0.4em; margin: 0; line-height: 1.3; white-space: nowrap; }
li::before { content: ""; width: 1em; height: 1em; border-radius: 3px; background: var(--swatch); box-shadow: 0 0 0 1px rgb(255 255 255 / 0.25); }
.stone { --swatch: #b9b8b4; }
.stone::before { border-radius: 45% 55% 40% 50%; }
.frozen { --swatch: linear-gradient(90deg, #4070b4 50%, #94b4da 0); }
.ice { --swatch: #f0fafd; }
.damp { --swatch: #62452e; }
.dry { --swatch: #c4aa7c; }

@media (width < 540px), (width < 720px) and (height >= 480px) {
  .cut { width: 100%; height: min(280px, 31vh); }
}

@media (width < 860px), (height < 480px) {
  .cut { font-size: 12px; }
  header { gap: 8px; padding: 4px 4px 4px 12px; }
  ul { justify-content: space-evenly; gap: 0; padding: 3px 6px; }
  li { gap: 0.3em; }
}
