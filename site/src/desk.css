.desk {
  container-type: inline-size;
  display: flex;
  flex-wrap: wrap;
  align-items: center;
  justify-content: space-between;
  gap: 8px 16px;
  padding: 12px 18px;
  border: 1px solid var(--edge);
  border-radius: 16px;
  background: var(--panel);
}

.advice { position: relative; margin: 0; flex-basis: 100%; color: #d9d4f2; }
.buttons { display: flex; gap: 6px; }
.buttons button { height: 42px; }
.buttons .second:enabled { border-color: var(--gold); background: #ffc24714; color: var(--gold); }
.buttons .primary { min-width: 8rem; font-weight: 700; }
.buttons .primary:disabled { background: #2c2646; color: #d9d4f2; }
.buttons .primary:enabled { box-shadow: 0 0 22px #ff4f9a80; }

.tally, .rack, .excess { display: flex; align-items: center; }
.tally { flex: 1 1 16rem; min-width: 0; min-height: 48px; }
.tally p { flex: none; display: grid; margin: 0; width: 6.6rem; line-height: 1.15; }
.tally small { color: var(--soft); }
.count { font-size: 1.45rem; white-space: nowrap; }
.within .count { color: var(--mint); }
.progress p { width: auto; }
.progress .count { color: var(--gas); }

.excess { min-width: 0; }
.rack { flex: none; margin-right: 6px; padding: 2px 4px; border: 1.5px solid #6b6494; border-radius: 10px; }
.within .rack { border-color: var(--mint); }

.rod { display: grid; place-items: center; width: 24px; height: 42px; min-height: 0; padding: 0; }
.rod::before { content: ""; width: 8px; height: 32px; border-radius: 4px; background: var(--gas); }
/* A high-contrast theme would take away the color that ties a rod to its tube. */
.rod::before { forced-color-adjust: none; }
.rod[aria-pressed="true"]::before { box-shadow: 0 0 0 2px white, 0 0 12px 3px var(--gas); }
.excess .rod { flex: 0 1 24px; min-width: 0; }
.excess .rod::before { rotate: 12deg; opacity: 0.8; }
.spare::before { border: 1px dashed #6b6494; }

/* In a small window, the buttons give up their icons to stay beside the rack. */
@media (min-width: 861px) and (min-height: 521px) {
  @container (max-width: 740px) {
    .desk :global(button svg) { display: none; }
    .buttons button { padding-inline: 10px; }
    .buttons .primary { min-width: 6.2rem; }
  }
}

@media (max-width: 860px) {
  .desk { padding: 10px 12px; }
  .tally { flex-basis: 100%; }
  .advice { min-height: 3em; }
  .buttons { order: 1; flex: 1; gap: 2px; }
  .buttons button { flex: auto; padding-inline: 6px; }
  .buttons .primary { flex: 1 1 7rem; min-width: 0; margin-left: 2px; }
}

@media (min-width: 560px) and (max-height: 520px) {
  .desk { display: grid; grid-template: auto 1fr auto / minmax(0, 1fr); align-items: start; gap: 6px; padding: 8px; }
  .tally { flex-wrap: wrap; gap: 4px 0; }
  .tally p { display: flex; align-items: baseline; gap: 8px; width: 100%; }
  .excess { flex: 1; }
  .progress p { flex-wrap: wrap; row-gap: 0; }
  .buttons { order: 1; display: grid; grid-template-columns: 3fr 4fr; gap: 2px 4px; }
  .buttons button { padding-inline: 4px; }
  .buttons .primary { min-width: 0; margin: 0; }
}

/* The narrowest desks, upright and on their sides, have no room for the buttons' icons. */
@media (max-width: 384px), (min-width: 560px) and (max-width: 620px) and (max-height: 520px) {
  .desk :global(button svg) { display: none; }
}
