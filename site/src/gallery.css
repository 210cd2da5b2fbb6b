.gallery { grid-column: 1 / -1; margin-top: 20px; }

h2 { margin: 0 0 10px; font: italic 600 1.35rem var(--serif); }
p { color: var(--soft); }

ul {
  display: grid;
  grid-template-columns: repeat(auto-fill, minmax(min(230px, 45%), 1fr));
  gap: 12px;
  margin: 0;
  padding: 0;
  list-style: none;
}

li { margin: 0; }
.more { margin-top: 12px; }

.keepsake {
  display: block;
  width: 100%;
  padding: 0;
  overflow: hidden;
  border: 1px solid var(--edge);
  border-radius: 12px;
  outline-offset: -2px;
  background: #0b0a18;
}

.keepsake:hover { border-color: #8f8bb8; }
.keepsake.single { border-color: var(--gold); }

.caption {
  display: flex;
  flex-wrap: wrap;
  justify-content: space-between;
  gap: 0 8px;
  padding: 8px 12px;
  background: var(--panel);
  font-size: 0.85rem;
}

.caption b { letter-spacing: 0.1em; }
.caption span { color: var(--soft); }
.by-hand { white-space: nowrap; }
.single .caption span { color: var(--gold); }

@media (max-width: 520px) {
  .caption { display: grid; }
}
