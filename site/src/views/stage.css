.stage {
  grid-area: stage;
  align-self: center;
  margin: 0;
  background: radial-gradient(closest-side, #36291f, transparent);
}

svg { display: block; overflow: visible; width: 100%; max-height: 35rem; }
svg.is-projected { height: 100%; max-height: none; }
figcaption { min-height: 2.8em; margin-top: 0.5rem; text-align: center; font: italic 1.05rem/1.4 var(--font-heading); color: var(--muted-foreground); }
.stone { fill: url(#stone); }
.shadow { fill: rgb(0 0 0 / 0.35); }
.lip { fill: #a2978b; }
.hollow { fill: #2a2420; }
.powder { fill: #6b4f2f; }
.carving { fill: none; stroke: rgb(0 0 0 / 0.25); stroke-width: 2; stroke-linecap: round; }
.carving.beads { stroke-width: 7; stroke-dasharray: 0 17; }
