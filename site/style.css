@import "stet/look";

@palette { color: #ff4f9a; gray: cool }

:root {
  --radius: 10px;
  --panel: #151126;
  --edge: #2c2646;
  --soft: #aaa5c8;
  --pink: #ff4f9a;
  --cyan: #35d6ff;
  --gold: #ffc247;
  --green: #6ef08a;
  --violet: #b28bff;
  --mint: #6ef0b0;
  --serif: "Iowan Old Style", "Palatino Linotype", Palatino, Georgia, "Liberation Serif", serif;
}

html, body { background: #0a0814; }
dialog { border-color: var(--edge); background: var(--panel); }
/* A notice stays until it's dismissed, so it's put over the title, which nobody presses. */
.toasts { --toasts-inset: 0 auto auto 6px; width: max-content; }
button.ghost:enabled:hover { background: #262045; }

/* The colors of the tubes. Only the first three are ever lit, so each night puts others first. */
.mood-0 { --first: var(--pink); --second: var(--cyan); --third: var(--gold); --fourth: var(--green); --fifth: var(--violet); }
.mood-1 { --first: var(--cyan); --second: var(--gold); --third: var(--violet); --fourth: var(--pink); --fifth: var(--green); }
.mood-2 { --first: var(--green); --second: var(--violet); --third: var(--gold); --fourth: var(--cyan); --fifth: var(--pink); }
.mood-3 { --first: var(--gold); --second: var(--pink); --third: var(--cyan); --fourth: var(--violet); --fifth: var(--green); }
.mood-4 { --first: var(--violet); --second: var(--green); --third: var(--pink); --fourth: var(--gold); --fifth: var(--cyan); }

.gas-0 { --gas: var(--first); }
.gas-1 { --gas: var(--second); }
.gas-2 { --gas: var(--third); }
.gas-3 { --gas: var(--fourth); }
.gas-4 { --gas: var(--fifth); }
.gas-5 { --gas: #ff7d47; }
.gas-6 { --gas: #f2f0ff; }
.gas-7 { --gas: #5c85ff; }
.gas-8 { --gas: #d6f542; }
.gas-9 { --gas: #f9a8e4; }
