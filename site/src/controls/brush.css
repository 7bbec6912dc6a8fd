/* Its width doesn't follow its words, or Wash off would slide under a second click on Put back. */
.tally { grid-area: tally; justify-self: center; width: 100%; max-width: 34em; gap: 6px; padding-left: 14px; border-radius: 19px; font-size: 14px; }
.tally > div { flex: 1; }
p { margin: 0; line-height: 1.2; font-variant-numeric: tabular-nums; }
[role="status"] { color: #e8b04a; }

@media (width < 860px), (height < 480px) {
  .tally { gap: 4px; padding-left: 12px; font-size: 12px; }
  .tally > button.pill { padding-inline: 9px; }
}
