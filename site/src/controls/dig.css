/* Its size keeps it under a third of the window, beside the title or below it. */
.cut {
  display: grid;
  grid-template: auto minmax(0, 1fr) auto / minmax(0, 1fr);
  flex: 0 1 auto;
  width: min(660px, 66vw);
  min-width: 0;
  height: min(280px, 44vh);
  min-height: 0;
  max-height: 100%;
  border-radius: 18px;
  font-size: 14px;
}

header { display: flex; align-items: center; gap: 10px; padding: 6px 6px 6px 16px; }
strong { font: 1.3em var(--font-heading); white-space: nowrap; }
p { margin: 0; line-height: 1.15; font-variant-numeric: tabular-nums; }
button { margin-left: auto; }

@media (width < 540px), (width < 720px) and (height >= 480px) {
  .cut { width: 100%; height: min(280px, 31vh); }
}

@media (width < 720px), (height < 480px) {
  .cut { font-size: 12px; }
  header { gap: 8px; padding: 4px 4px 4px 12px; }
}
