.tally { grid-area: tally; justify-self: center; gap: 10px; padding-left: 14px; border-radius: 19px; font-size: 14px; }
p { margin: 0; line-height: 1.2; font-variant-numeric: tabular-nums; }
[role="status"] { color: #e8b04a; }

@media (width < 860px), (height < 480px) {
  .tally { font-size: 12px; }
}
