.order {
  grid-area: order;
  padding: 12px 16px 10px;
  border-radius: 4px;
  background: linear-gradient(160deg, #f6ead0, #e9d5ab);
  color: #2b1b24;
  text-align: center;
}

nav { display: grid; grid-template-columns: 40px 1fr 40px; align-items: center; margin: -6px -10px -4px; }
nav a { display: grid; place-items: center; height: 32px; border-radius: 6px; color: inherit; font-size: 1.2rem; }
nav a:hover { background: #2b1b241a; }

.night { grid-column: 2; margin: 0; font-size: 0.8rem; font-weight: 700; letter-spacing: 0.18em; text-transform: uppercase; }
h2 { margin: 4px 0 8px; font: italic 700 1.6rem/1.15 var(--serif); color: inherit; }
.budget { margin: 0; padding-top: 10px; border-top: 1px dashed #2b1b2466; }
.budget strong { color: #a5114f; }
.peek { color: #5c4450; font-size: 0.8rem; text-decoration: underline; }

.words { grid-area: words; display: flex; flex-direction: column; gap: 10px; }
ul { display: grid; gap: 6px; margin: 0; padding: 0; list-style: none; }
li { margin: 0; }
.odds { margin: 0; color: var(--soft); font-size: 0.875rem; text-align: center; text-wrap: balance; }

.onward { height: 42px; margin-top: auto; border-color: var(--gold); background: #ffc24714; color: var(--gold); }

.word {
  display: flex;
  align-items: center;
  justify-content: space-between;
  gap: 6px;
  width: 100%;
  height: 42px;
  padding: 0 14px;
  border: 1px solid var(--edge);
  border-radius: var(--radius);
  background: var(--panel);
}

.word b { letter-spacing: 0.14em; }
.word small { margin: 0; padding: 0; line-height: 1; color: var(--soft); white-space: nowrap; }
.by-hand { display: block; margin-top: 2px; color: var(--gold); text-align: end; }
.word:hover { border-color: #5a5288; }
.word[aria-pressed="true"] { border-color: #d9d4ff; background: #262045; }
.hopeless b { color: #8d88ad; text-decoration: line-through; }
.lit b { color: #ffe3f0; text-shadow: 0 0 3px var(--pink), 0 0 12px var(--pink), 0 0 20px var(--pink); }
.lit small, .odds strong { color: var(--mint); }

@media (max-width: 860px) {
  .order { padding: 6px 12px 8px; }
  h2 { margin: 0 0 2px; font-size: 1.3rem; }
  .budget { padding: 0; border: none; }
  ul { grid-template-columns: 1fr 1fr; }
  .word { padding: 0 10px; }
  .word b { letter-spacing: 0.06em; }
}

@media (min-width: 560px) and (max-height: 520px) {
  .order { display: grid; grid-template-columns: 11.5rem 1fr auto; align-items: center; padding: 2px 12px; }
  nav, h2 { grid-row: span 2; }
  h2 { margin: 0; font-size: 1.1rem; }
  .budget { padding: 0; border: none; }
  ul { grid-template-columns: repeat(auto-fill, minmax(max(155px, 22%), 1fr)); }
  .word { padding: 0 8px; }
  .word b { letter-spacing: 0.06em; }
}
