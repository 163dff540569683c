.sound { display: flex; flex-wrap: wrap; align-items: center; gap: 0.5rem 1.1rem; }
.levels { display: grid; grid-template-columns: auto 5rem auto; align-items: center; gap: 0.1rem 0.4rem; }
label, span { font-size: 0.75rem; font-weight: 400; color: var(--muted-foreground); }
input { grid-column: span 2; width: 100%; min-width: 0; min-height: 0; height: 1.25rem; }
meter { width: 100%; height: 0.45rem; border-right: 2px solid var(--chalk); border-radius: 0; }
button { width: 9.75rem; height: 2.75rem; }
p { margin: 0; }
