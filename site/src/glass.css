path, line { fill: none; stroke-linecap: round; stroke-linejoin: round; }

.seam { stroke: #4b4870; stroke-width: 1.5; }
.letter { stroke: #5d5a82; stroke-width: 1.1; transition: transform 110ms ease-out; }

.route { animation: settle 240ms ease-in; }
.contact { fill: #ffffff1f; stroke: #ffffff66; stroke-width: 0.5; }
.tube path { stroke: color-mix(in oklab, var(--gas) 78%, #4a4868); stroke-width: 2.8; }
.tip { fill: #0b0a18; stroke: color-mix(in oklab, var(--gas) 60%, white); stroke-width: 1.4; }
.faded { opacity: 0.16; }
.tube .spark { stroke: white; stroke-width: 1.8; stroke-dasharray: 1 2; animation: trace linear infinite; }
.wanted { stroke: white; stroke-width: 1.5; stroke-dasharray: 0 3; animation: beckon 800ms infinite alternate; }

.bare { stroke: #5d5a82; stroke-width: 2.2; }
.bare.way { stroke: #d9d4f2; stroke-width: 1.4; stroke-dasharray: 2 3; }
.joint { fill: #8f8bb8; }
.laid .tube path { stroke: var(--gas); }
.handiwork .wanted { stroke-width: 2.6; stroke-dasharray: 0 4; }
.flame { fill: white; stroke: var(--gas); stroke-width: 2; filter: drop-shadow(0 0 3px var(--gas)); }

.neon path { stroke: var(--gas); }
.neon .unlit { stroke: #3a3758; stroke-width: 2.8; }
.haze { filter: url(#haze); stroke-width: 10; opacity: 0.75; }
.glow { filter: url(#glow); stroke-width: 5; }
.body { stroke-width: 3.2; }
.core path { stroke: color-mix(in oklab, var(--gas) 18%, white); stroke-width: 1.5; }

.portrait { display: block; width: 100%; aspect-ratio: 2; }
.diagram { display: block; width: 100%; aspect-ratio: 1; }

@keyframes trace { from { stroke-dashoffset: 1; } 85%, to { stroke-dashoffset: 0; } }
@keyframes beckon { to { opacity: 0.45; } }
@keyframes settle { 0%, 35% { opacity: 0; } }

@media (prefers-reduced-motion: reduce) {
  .letter { transition: none; }
  .route, .wanted { animation: none; }
}
