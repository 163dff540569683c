form { display: grid; gap: 0.35rem; width: 100%; max-width: none; }
.line { display: flex; gap: 0.4rem; min-width: 0; }
.line input { flex: 1; min-width: 0; }
.reading { margin: 0; font-size: 0.78rem; overflow-wrap: anywhere; }
.reading:not(.danger) { color: var(--muted-foreground); }
