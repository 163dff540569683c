.dial { display: block; width: 100%; border-radius: 1rem; cursor: grab; touch-action: none; user-select: none; }
.dial:focus:not(:focus-visible) { outline: none; }
.dial.is-held { cursor: grabbing; }
path { fill: none; stroke-linecap: round; }
text { font-size: 15px; text-anchor: middle; fill: var(--muted-foreground); }
.landmark { cursor: pointer; }
.landmark:hover { fill: var(--chalk); }
.rim { stroke: #6b5f55; stroke-width: 1.5; }
.arc { stroke: var(--voice); stroke-width: 5; }
.arc.beats { stroke-dasharray: 0 9; }
.needle { stroke: var(--chalk); stroke-width: 3; filter: drop-shadow(0 0 3px black); }
.knurl { fill: #8a6227; stroke: #c9954a; stroke-width: 7; stroke-dasharray: 1 1; }
.cap { fill: var(--brass); }
.groove { fill: #f2c578; stroke: #c9954a; }
.notch { stroke: var(--night); stroke-width: 6; }
