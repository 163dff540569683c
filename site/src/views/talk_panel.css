.talk { grid-area: talk; display: grid; grid-template-columns: minmax(0, 1fr); gap: 0.6rem; align-content: start; padding: 1rem 1.25rem 1.25rem; border-radius: 1rem; background: var(--panel); outline: none; }
header { display: flex; align-items: center; }
h2 { flex: 1; }
p { margin: 0; }
.hint, .pace { font-size: 0.83rem; color: var(--muted-foreground); }

ol { margin: 0; padding: 0; list-style: none; }
.step { display: flex; flex-wrap: wrap; align-items: center; gap: 0.2rem 0.7rem; padding: 0.45rem 0; border-top: 1px solid var(--line); }
.place { min-width: 1.5rem; text-align: center; font: 500 1.3rem var(--font-heading); color: var(--brass); }
.words, .editor { flex: 1 1 10rem; min-width: 0; }
.caption { display: block; text-align: left; font-weight: 600; white-space: pre-wrap; overflow-wrap: anywhere; }
.caption i { font-weight: 400; color: var(--muted-foreground); }
.caption :global(svg) { display: inline; width: 0.75em; margin-left: 0.5em; opacity: 0.45; }
.caption:hover :global(svg) { opacity: 1; }
.controls { display: flex; flex-wrap: wrap; align-items: center; }
.controls select { margin-right: 0.4rem; }

form { display: flex; flex-direction: row; flex-wrap: wrap; gap: 0.4rem; max-width: none; }
form input { flex: 1 1 12rem; min-width: 0; }
form p { flex-basis: 100%; font-size: 0.78rem; }
select { width: auto; }

@media (width < 30rem) {
  .talk { padding-inline: 0.75rem; }
  .controls { flex: 1; justify-content: space-between; }
  .controls select { margin-right: 0; }
  .controls button:not(.icon) { padding-inline: 0.3rem; }
}
