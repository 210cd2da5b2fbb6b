.share { flex: none; height: 42px; padding-inline: 8px; border-color: var(--mint); background: #6ef0b014; color: var(--mint); }

.sending { width: min(560px, 100vw - 20px); max-width: none; }
h2 { margin: 0 0 10px; font: italic 600 1.5rem var(--serif); }
textarea { width: 100%; max-height: 35svh; resize: none; word-break: break-all; }
p { min-height: 1.5em; margin: 6px 0 0; color: var(--gold); }
footer { margin-top: 6px; }
footer button { height: 42px; }
