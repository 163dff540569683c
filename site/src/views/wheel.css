.wheel { display: grid; gap: 0.6rem; justify-items: center; align-content: start; margin: 0; }
svg { grid-area: 1 / 1; width: 100%; max-width: 22rem; }
.moving { will-change: transform; }
figcaption { max-width: 22rem; text-align: center; font-size: 0.78rem; color: var(--muted-foreground); }
path { fill: none; stroke-linecap: round; }
.track { fill: none; stroke: var(--night); stroke-width: 21; }
.flower { stroke: var(--brass); opacity: 0.75; }
.marks, .arm { stroke: var(--voice); }
.arm { stroke-width: 3.5; }
.hand { stroke: var(--chalk); stroke-width: 2.5; }
.pen { fill: var(--chalk); }

/* Where there are two columns, the words and the speeds share the first. */
@media (42rem < width < 62rem) {
  .wheel { grid-row: span 2; align-self: center; }
}
