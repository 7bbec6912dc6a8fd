.tools { grid-area: tools; justify-self: center; }

@media (width < 940px) {
  .tools button { flex-direction: column; gap: 0; min-width: 44px; height: 46px; padding-inline: 9px; font-size: 12px; }
}

@media (width < 360px), (560px <= width < 640px) {
  .tools { gap: 0; }
  .tools button { padding-inline: 5px; }
}
