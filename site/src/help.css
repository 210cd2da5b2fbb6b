.help { width: min(760px, 100vw - 20px); max-width: none; }
.house { width: min(560px, 100vw - 20px); max-width: none; }

h2 { font: italic 600 1.5rem var(--serif); outline: none; }
h3 { margin: 16px 0 6px; font: italic 600 1.15rem var(--serif); }
p { max-width: none; color: #d9d4f2; }

.examples { display: grid; grid-template-columns: repeat(4, 1fr); gap: 12px; margin: 16px 0; }
figure { margin: 0; }
figure > :global(svg) { border-radius: 10px; background: #0b0a18; }
figcaption { margin-top: 6px; color: var(--soft); font-size: 0.85rem; }
figcaption b { color: white; }
.house figure { margin: 12px 0; }

.keys { display: grid; grid-template-columns: 1fr 1fr; gap: 24px; align-items: center; color: var(--soft); }

@media (max-width: 640px) {
  .examples { grid-template-columns: 1fr 1fr; }
  .keys { display: none; }
}
