path { stroke-linecap: round; stroke-linejoin: round; }

.board { fill: #0b0a18; stroke: #37324f; stroke-width: 3; }
.bolt { fill: #37324f; }
.sidewalk { fill: #14101f; }
#neon-light stop { stop-color: var(--first); }
.spill { opacity: 0; transition: opacity 900ms; }

.pane { fill: #232148; transition: fill 900ms; }
.guests { fill: #2a1220; opacity: 0; transition: opacity 900ms; }
.curtain { fill: #4d1330; }
.frame { fill: none; stroke: #0d0a17; stroke-width: 3; }
.door { fill: #1d2452; }
.awning { fill: #1f2c73; }
text { fill: #e9d5ab; font: 700 10.5px var(--serif); letter-spacing: 0.12em; text-anchor: middle; }

.bin { fill: #2e2b48; }
.cat { fill: #07060e; }
.tail { fill: none; stroke: #07060e; stroke-width: 4; }
.eyes { stroke: #d6f542; stroke-width: 2.4; }

.shadow { fill: #00000080; }
.trousers { fill: none; stroke: #141a45; stroke-width: 12; }
.shoes { stroke: #e9e2d4; stroke-width: 5; }
.jacket { fill: #27358f; }
.sleeve { fill: none; stroke: #3446b3; stroke-width: 8; }
.sleeve.far { stroke: #1b2566; }
.skin { fill: #8a5638; }
.hat { fill: #0d0f29; }
.brass { fill: #f2b632; }
.brass-line { fill: none; stroke: #c99a3c; stroke-width: 1.5; }
.neck { stroke: #f2b632; stroke-width: 3.5; }
.mouth { fill: #8a5a12; stroke: #ffdf85; stroke-width: 1.5; }
.keys { stroke: #fff4d1; stroke-width: 3.5; }

.open .spill, .open .guests { opacity: 1; }
.open .pane { fill: #ffb85c; }
.playing .mouth { fill: #fff4d1; }

@media (prefers-reduced-motion: no-preference) {
  .swaying { transform-origin: -3px -56px; }
  .playing .swaying { animation: sway 640ms ease-in-out infinite alternate; }
}

@keyframes sway { to { rotate: -7deg; } }
