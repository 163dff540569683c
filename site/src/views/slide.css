.presentation { visibility: visible; width: 100%; max-width: none; height: 100%; max-height: none; margin: 0; padding: 0; border: 0; border-radius: 0; background: var(--night); animation: none; transition: none; }

/* The slide is laid out for 1280 by 720, where an em is 20 pixels, and scales with the window. */
.slide {
  position: absolute;
  inset: 0;
  display: grid;
  grid-template-columns: minmax(0, 1fr) 30em minmax(0, 1fr);
  grid-template-rows: minmax(5em, auto) minmax(0, 1fr) auto;
  padding: 0.9em 2em 0.6em;
  font-size: min(100vw / 64, 100dvh / 36);
  line-height: 1.3;
  color: var(--chalk);
  background: radial-gradient(ellipse 55% 60% at 50% 58%, #382a20, transparent);
  outline: none;
}

p { margin: 0; font-size: inherit; line-height: inherit; }
h2 { grid-area: 1 / 1 / 2 / -1; align-self: center; text-align: center; line-height: 1.12; letter-spacing: 0; white-space: pre-wrap; overflow-wrap: anywhere; tab-size: 1; text-wrap: balance; }
h2:empty { display: none; }
h2.short { font-size: 2.7em; }
h2.medium { font-size: 1.9em; }
h2.long { font-size: 1.3em; }

/* The bowl stands between the speed and the buttons, and its labels spread out above them. */
.pounded { grid-area: 2 / 2 / 4 / 3; min-height: 0; margin: 0 -2.5em; }

.compared { grid-area: 2 / 1 / 3 / -1; display: grid; grid-template-columns: 21.5em minmax(0, 1fr); grid-template-rows: minmax(0, 1fr); align-items: center; gap: 3em; padding: 0 1em 0 3em; }
.compared :global(.wheel) { gap: 0.2em; }
.compared :global(.wheel svg) { max-width: none; }
.compared :global(.wheel figcaption) { max-width: none; font-size: 1em; }
.compared :global(.track) { stroke: var(--line); opacity: 0.6; }
.words { display: grid; gap: 0.5em; overflow-wrap: anywhere; }
.words :global(.ratio) { flex-wrap: nowrap; gap: 0.9em; margin: 0; font-size: inherit; }
.words :global(.ratio span) { flex: 1; align-content: start; }
.words :global(.ratio b) { font-size: 3.4em; line-height: 1.2; white-space: nowrap; }
.words :global(.ratio small) { font-size: 1.2em; font-weight: 600; }

/* A label has room for two lines, so that nothing else moves as it changes during a glide. */
.words :global(.ratio .band) { min-height: 2.6em; color: var(--muted-foreground); text-wrap: balance; }
.words :global(.ratio .band.is-sounding) { color: var(--chalk); }

.sentence { font: 1.4em / 1.35 var(--font-heading); }
.sentence.long { font-size: 1em; }

.pace { grid-area: 3 / 1; align-self: end; display: grid; padding-bottom: 0.8em; color: var(--muted-foreground); white-space: nowrap; }
.pace strong { font: 500 2em / 1.15 var(--font-heading); color: var(--brass); }

.controls { grid-area: 3 / 3; align-self: end; display: grid; justify-items: end; gap: 0.4em; padding-bottom: 0.8em; text-align: right; }
.count { color: var(--muted-foreground); }
.buttons { display: flex; gap: 0.4em; }
button { width: 2.4em; min-width: 0; height: 2.4em; min-height: 0; padding: 0; border-radius: 50%; font-size: inherit; }
button :global(svg) { width: 1.2em; height: 1.2em; }

@media (orientation: portrait) {
  .slide { grid-template-columns: minmax(0, 1fr) 0 auto; padding-inline: 1em; font-size: min(100vw / 32, 100dvh / 56); }
  .pounded { grid-area: 2 / 1 / 3 / -1; margin: 0 4em; }
  .compared { grid-template: auto auto / minmax(0, 1fr); align-content: center; justify-items: center; gap: 1.5em; padding: 0; }
  .compared :global(.wheel) { width: 21.5em; }
  .words { width: 100%; }
  button { font-size: 1.3em; }
}
