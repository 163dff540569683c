.rates { grid-area: rates; display: grid; grid-template-columns: minmax(0, 1fr); gap: 0.6rem; align-content: start; }
header { display: flex; align-items: center; }
h2 { flex: 1; }
p { margin: 0; }
ul { display: grid; grid-template-columns: repeat(auto-fill, minmax(min(19rem, 100%), 1fr)); gap: 0.4rem; margin: 0; padding: 0; list-style: none; outline: none; }

li {
  display: grid;
  grid-template-columns: minmax(0, 1fr) auto;
  align-items: center;
  padding: 0.3rem 0.35rem 0.5rem 0.8rem;
  border-radius: var(--radius);
  background: color-mix(in srgb, var(--voice) 13%, var(--panel));
  overflow-wrap: anywhere;
  transition: background 0.3s;
}

li.is-quiet { background: var(--panel); }
.phrase { display: block; text-align: left; font-weight: 600; color: var(--voice); white-space: normal; }
.phrase :global(svg) { display: inline; width: 0.75em; margin-left: 0.5em; opacity: 0.45; }
.phrase:hover :global(svg) { opacity: 1; }
.buttons { display: flex; }
.editor, .becomes, .last-line { grid-column: 1 / -1; }
.editor { padding-top: 0.3rem; }
.becomes { font-size: 0.83rem; }
.is-quiet .becomes, .exact, .loudness, .full { color: var(--muted-foreground); }
.last-line { display: flex; justify-content: space-between; align-items: center; gap: 0.5rem; }
.exact, .loudness { font-size: 0.72rem; }
.loudness { display: flex; flex: none; align-items: center; gap: 0.35rem; font-weight: 400; }
.loudness select { width: auto; min-height: 1.5rem; padding-block: 0; font-size: inherit; }
.loudness.is-changed select { border-color: var(--voice); color: var(--voice); }
.full { font-size: 0.83rem; }
