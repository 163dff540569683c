@import "stet/look";

@palette { color: #e9b35c; gray: warm }

:root {
  --font-heading: "Iowan Old Style", "Palatino Linotype", Palatino, Georgia, "Liberation Serif", serif;
  --night: #161210;
  --panel: #211c19;
  --line: #3d352f;
  --chalk: #f3eadc;
  --brass: #e9b35c;
}

.voice-0 { --voice: #ff8674; }
.voice-1 { --voice: #62d3d0; }
.voice-2 { --voice: #f5cf5f; }
.voice-3 { --voice: #b9a6ff; }
.voice-4 { --voice: #9ddc7a; }
.voice-5 { --voice: #f79ad3; }
.voice-6 { --voice: #77b4ff; }
.voice-7 { --voice: #e3c9a8; }

body { background: var(--night); }
h1, h2 { margin: 0; font-family: var(--font-heading); font-weight: 500; color: var(--chalk); }
h1 { font-size: clamp(1.8rem, 4vw, 2.4rem); }
h2 { font-size: 1.35rem; }

.page { display: grid; grid-template-columns: minmax(0, 1fr); gap: 1rem; max-width: 92rem; margin: 0 auto; padding: 1.25rem clamp(1rem, 2.5vw, 2rem) 2.5rem; }
.page.is-covered { visibility: hidden; }
:root:has(.is-covered) { overflow: hidden; }
.masthead { display: flex; flex-wrap: wrap; align-items: center; gap: 0.75rem 1.5rem; }
.masthead hgroup { flex: 1 1 22rem; }
.masthead p { margin: 0; color: var(--muted-foreground); }

.toolbar { display: flex; justify-content: space-between; align-items: start; gap: 0.5rem; padding-bottom: 1rem; border-bottom: 1px solid var(--line); }
.scenes { display: flex; flex-wrap: wrap; align-items: center; gap: 0.4rem; }
.scenes span { margin-right: 0.3rem; font-size: 0.83rem; color: var(--muted-foreground); }
.scenes button { border-radius: 1rem; }

main {
  display: grid;
  grid-template-columns: 21rem minmax(0, 1fr) 23rem;
  grid-template-areas: "rates stage dial" "talk talk talk" "pair pair pair";
  gap: 1.5rem;
}

/* A long list of rates runs on past the mortar, so the talk moves up beside it. */
@media (width >= 75rem) {
  main.has-many-rates {
    grid-template-rows: auto 1fr;
    grid-template-areas: "rates stage dial" "rates talk talk" "pair pair pair";
  }
}

.small-print { font-size: 0.78rem; text-align: center; color: var(--muted-foreground); }

@media (width < 75rem) {
  main {
    grid-template-columns: minmax(0, 1fr) 20rem;
    grid-template-areas: "stage dial" "rates rates" "talk talk" "pair pair";
  }
}

@media (width < 46rem) {
  main { grid-template-columns: minmax(0, 1fr); grid-template-areas: "stage" "dial" "rates" "talk" "pair"; gap: 1rem; }
  .scenes { flex-wrap: nowrap; overflow-x: auto; white-space: nowrap; }
  .toolbar button { flex: none; }
}
