.paint { fill: var(--voice); }
.shading { fill: url(#roundness); }
.too_slow .paint { fill: color-mix(in srgb, var(--voice) 30%, var(--panel)); }
.too_slow .shading { opacity: 0.5; }
.is-muted > g:not(.label) { opacity: 0.35; }
.ghost { opacity: 0.2; }
.humming { opacity: 0.85; filter: blur(1.5px) drop-shadow(0 0 12px var(--voice)); }
.trace, .ripple, .wave, .tether { fill: none; stroke: var(--voice); stroke-width: 2; stroke-linecap: round; stroke-linejoin: round; }
.trace { stroke-dasharray: 1 7; opacity: 0.7; }
.tether { stroke-width: 1.5; opacity: 0.55; }

text { text-anchor: middle; }
.leans-left text { text-anchor: end; }
.leans-right text { text-anchor: start; }
.name { font-size: 22px; font-weight: 600; fill: var(--voice); }
.band { font-size: 20px; fill: var(--muted-foreground); }
.beats .band, .tone .band { fill: var(--chalk); }

@media (prefers-reduced-motion: no-preference) {
  .humming { animation: hum 70ms linear infinite alternate; }
}

@keyframes hum {
  to { translate: 0 -4px; }
}
