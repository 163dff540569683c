.comparison {
  grid-area: pair;
  display: grid;
  grid-template-columns: repeat(auto-fit, minmax(min(17rem, 100%), 1fr));
  gap: 1.5rem 2.5rem;
  padding: clamp(1rem, 2.5vw, 1.75rem);
  border-radius: 1rem;
  background: var(--panel);
  overflow-wrap: anywhere;
}

p { margin: 0; }
.column { display: grid; grid-template-columns: minmax(0, 1fr); gap: 0.8rem; align-content: start; }
.choices { display: grid; grid-template-columns: minmax(0, 1fr) max-content minmax(0, 1fr); align-items: center; gap: 0.6rem; }
select { width: 100%; color: var(--voice); font-weight: 600; text-overflow: ellipsis; }
option { color: var(--chalk); }

.ratio { display: flex; flex-wrap: wrap; gap: 0 0.8rem; margin: 0.5rem 0; }
.ratio span { display: grid; text-align: center; color: var(--voice); }
.ratio b { font: 500 clamp(2rem, 3.6vw, 3rem) / 1.1 var(--font-heading); }
small { color: var(--voice, var(--muted-foreground)); }

.speed { display: flex; align-items: center; justify-content: start; gap: 0.9rem; padding: 0.6rem 1rem; border: 1px solid var(--line); border-radius: var(--radius); text-align: left; white-space: normal; }
.speed span { display: grid; }
.speed:hover, .speed[aria-pressed="true"] { border-color: var(--brass); }
.speed[aria-pressed="true"] { background: color-mix(in srgb, var(--brass) 9%, transparent); }
