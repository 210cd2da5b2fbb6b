.jig { position: absolute; inset: 0; touch-action: none; user-select: none; -webkit-tap-highlight-color: transparent; }
.jig > svg { display: block; width: 100%; }
line { stroke: var(--gas); stroke-width: 1px; vector-effect: non-scaling-stroke; }
polyline { fill: none; stroke: var(--gas); stroke-width: 5; stroke-linecap: round; stroke-linejoin: round; opacity: 0.7; }

.knob {
  position: absolute;
  height: auto;
  min-width: 0;
  min-height: 0;
  aspect-ratio: 1;
  padding: 0;
  border-radius: 50%;
  outline: none;
  translate: -50% -50%;
}

.mount { position: absolute; inset: 0; display: grid; place-items: center; pointer-events: none; }
.face { display: grid; place-items: center; aspect-ratio: 1; border-radius: 50%; }
.ring { width: max(14px, 36%); border: 3px solid var(--gas); background: #0b0a18; }
.arrow { width: max(20px, 50%); background: var(--gas); color: #0b0a18; font-size: 0.9rem; }
.aside:not(.hinted, :focus-visible) .ring { border-width: 2px; scale: 0.8; opacity: 0.7; }
.knob:focus-visible .face { outline: 2px solid white; outline-offset: 3px; }
.hinted .face { background: white; box-shadow: 0 0 0 3px var(--gas), 0 0 16px 8px var(--gas); }

@media (hover: hover) {
  .knob:hover .face { scale: 1.2; }
}
