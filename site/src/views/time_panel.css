.time { grid-area: dial; display: grid; gap: 0.7rem; align-content: start; }
p { margin: 0; }
.readout { display: grid; text-align: center; font-size: 0.85rem; color: var(--muted-foreground); }
.readout strong { font: 500 2rem/1.25 var(--font-heading); color: var(--brass); }
.buttons { display: flex; gap: 0.35rem; }
.buttons button { flex: 1 1 auto; }
.buttons .sweep { flex: 0 0 6rem; }
form { display: grid; grid-template-columns: minmax(0, 1fr) auto; gap: 0.4rem; max-width: none; }
form p { grid-column: 1 / -1; font-size: 0.78rem; }
.key { font-size: 0.78rem; color: var(--muted-foreground); }
