@import "stet/look";

@palette { color: #5fd4e8; gray: cool }

/* A cloud chamber is watched in a dark room, so the page is always dark. */
:root {
  color-scheme: dark;
  --font-size: 15px;
  --font-title: "Iowan Old Style", "Palatino Linotype", Georgia, "Liberation Serif", serif;

  --room: #070b11;
  --panel: #0e151e;
  --line: #222e3c;

  --sensitive: #6fe0ee;
  --faded: #f2b655;
  --foggy: #c3b9e8;
  --mishap: #ff8a94;

  --warm: #ff9166;
  --cold: #77b4ff;
  --alcohol: #7fdca4;
  --field: #e6dc7a;
}

:root, body, .console { background: var(--room); }

/* The look's tables and dialogs take their backgrounds from these. */
:root, .console {
  --background: var(--panel);
  --card: var(--panel);
  --popover: light-dark(white, #141d29);
  --border: var(--line);
}

.look-sensitive { --look: var(--sensitive); }
.look-faded { --look: var(--faded); }
.look-foggy { --look: var(--foggy); }
.look-mishap { --look: var(--mishap); }

.console { max-width: 96rem; margin: 0 auto; padding: 0.9rem 1.25rem 2rem; }

.console > header {
  display: flex;
  flex-wrap: wrap;
  align-items: center;
  justify-content: space-between;
  gap: 0.6rem 1.5rem;
  margin-bottom: 0.8rem;
}

.console > header hgroup { flex: 1 1 26rem; }
.console h1 { margin: 0; font: 400 1.7rem/1.15 var(--font-title); letter-spacing: 0; }
.console h1 .badge { vertical-align: middle; font-family: var(--font-sans); background: var(--mishap); color: #24060a; }
.console hgroup p { margin: 0; font-size: 0.85rem; color: var(--muted-foreground); }

.console main {
  display: grid;
  grid-template-columns: 17rem minmax(0, 1fr) 19rem;
  grid-template-areas:
    "controls stage instruments"
    "timeline timeline timeline"
    "papers papers papers";
  gap: 0.75rem;
}

.panel, .stage { border: 1px solid var(--line); border-radius: 0.75rem; background: var(--panel); }
.panel { min-width: 0; padding: 0.75rem 1rem; }

.panel h2 {
  margin: 0 0 0.2rem;
  font-size: 0.72rem;
  font-weight: 600;
  letter-spacing: 0.08em;
  text-transform: uppercase;
  color: var(--muted-foreground);
}

.controls { grid-area: controls; }
.stage { grid-area: stage; display: grid; grid-template-rows: 1fr auto; overflow: hidden; }
.instruments { grid-area: instruments; display: grid; grid-template-rows: 1fr auto; gap: 0.75rem; }
.timeline { grid-area: timeline; }
.papers { grid-area: papers; display: grid; grid-template-columns: minmax(0, 1fr) 27rem; gap: 0.75rem; }
.records { display: grid; grid-template: 1fr auto / minmax(0, 1fr); gap: 0.75rem; }

.records td { font-size: 0.9rem; }
.drill-report td { height: auto; padding-block: 0.25rem; }

@media (max-width: 72rem) {
  .console main {
    grid-template-columns: 16.5rem minmax(0, 1fr);
    grid-template-areas:
      "controls stage"
      "instruments instruments"
      "timeline timeline"
      "papers papers";
  }

  .instruments { grid-template: auto / repeat(auto-fit, minmax(17rem, 1fr)); }
  .papers { grid-template-columns: minmax(0, 1fr); }
}

@media (max-width: 46rem) {
  .console { padding-inline: 0.6rem; }
  .console h1 { font-size: 1.45rem; }

  .console main {
    grid-template-columns: minmax(0, 1fr);
    grid-template-areas: "stage" "controls" "instruments" "timeline" "papers";
  }
}
