@import "stet/look";

@palette { color: #ffd23f; gray: cool }

:root {
  --radius: 12px;
  --font-heading: "Iowan Old Style", "Palatino Linotype", Palatino, Georgia, serif;
  --background: #0c2033;
  --card: #14304a;
  --popover: #14304a;
  --border: #27465f;
  --foreground: #f5f1e6;
  --muted-foreground: #a9bfd0;
}

/* On a wide screen the bay fills the window, with a column of words beside it. */
.game {
  display: grid;
  grid-template: "stage masthead" auto "stage panel" minmax(0, 1fr) / minmax(0, 1fr) 25rem;
  height: 100dvh;
  max-width: none;
  margin: 0;
  padding: 0;
}

.masthead {
  grid-area: masthead;
  padding: 1rem 1.5rem 0.5rem;
}

.masthead h1 {
  font-size: 1.25rem;
  font-style: italic;
}

.stage {
  grid-area: stage;
  position: relative;
}

.stage canvas {
  position: absolute;
  width: 100%;
  height: 100%;
}

.panel {
  grid-area: panel;
  padding: 0.5rem 1.5rem 1.25rem;
  overflow-y: auto;
  display: flex;
  flex-direction: column;
  gap: 0.875rem;
}

.panel h2 {
  font-family: var(--font-heading);
  font-size: 2rem;
  line-height: 1.1;
}

.story {
  font-size: 1rem;
  line-height: 1.5;
}

.recipe {
  padding: 0.625rem 0.75rem;
  border: 1px solid var(--border);
  border-radius: var(--radius);
  color: var(--muted-foreground);
  text-align: center;
}

.recipe b { color: white }

.clues {
  margin: 0 -0.5rem;
  padding: 0;
  list-style: none;
}

.clues li { margin: 0 }

.clues button {
  display: grid;
  grid-template-columns: 5.75rem 1fr;
  align-items: center;
  width: 100%;
  padding: 0.4rem 0.5rem;
  border-radius: 8px;
  text-align: start;
}

.clues button:enabled:hover, .clues button[aria-pressed="true"] { background: var(--card) }
.clues button[aria-pressed="true"] { box-shadow: inset 0 0 0 1px var(--muted-foreground) }
.clues button:disabled { opacity: 0.6 }
.clues button:disabled .clue-name { filter: grayscale(1); text-decoration: line-through }
.clues button:disabled small { font-style: italic }
.clues small { color: var(--muted-foreground); font-size: 0.8125rem }

.clue-name {
  display: flex;
  align-items: center;
  gap: 0.5rem;
}

@media (max-width: 52rem) and (orientation: portrait) {
  .game {
    grid-template: "masthead" auto "stage" auto "panel" 1fr / minmax(0, 1fr);
    height: auto;
    min-height: 100dvh;
  }

  .stage { height: min(100vw, 62dvh) }
  .masthead, .panel { padding-inline: 1rem }
}
