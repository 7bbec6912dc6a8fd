.tools { grid-area: tools; justify-self: center; }

@media (width < 760px) {
  .tools button { flex-direction: column; gap: 0; height: 46px; padding-inline: 14px; font-size: 12px; }
}
