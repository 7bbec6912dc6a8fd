.title { flex: none; max-width: 100%; gap: 6px; padding: 8px 6px 8px 18px; border-radius: 18px; }
.title small { color: var(--muted-foreground); }
h1 { margin: 0; font-size: 1.25rem; font-weight: normal; }
.about { pointer-events: auto; }

@media (height < 480px) {
  .title { padding-block: 2px; }
  .title small { display: none; }
  h1 { font-size: 1rem; }
}
