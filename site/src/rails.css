.rail { position: absolute; }

.slider { height: 100%; border-radius: 8px; cursor: grab; touch-action: none; user-select: none; }
.slider.held { cursor: grabbing; }
.slider.held, .slider:focus-visible { background: #ffffff0f; }
.slider:focus-visible { outline: 2px solid #ffffff80; outline-offset: -2px; }

.nudge {
  position: absolute;
  top: 100%;
  display: grid;
  place-items: center;
  width: 100%;
  height: max(15%, 24px);
  min-height: 0;
  padding: 0;
  border-radius: 8px;
  color: #8f8bb8;
  font-size: 1.25rem;
  touch-action: manipulation;
}

.nudge.up { top: auto; bottom: 100%; }
.nudge:disabled { opacity: 0.2; }

/* A lit sign is shown without its arrows, until someone reaches for one. */
.resting .rail:not(:hover) .nudge { opacity: 0; }

@media (hover: hover) {
  .slider:hover { background: #ffffff0a; }
  .rail:hover .nudge:enabled { color: white; }
}
