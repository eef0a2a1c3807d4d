@import "stet/look";

@palette { color: #ffd23f; gray: cool }

:root {
  --radius: 12px;
  --font-heading: "Iowan Old Style", "Palatino Linotype", Palatino, Georgia, serif;
  --background: #0c2033;
  --card: #14304a;
  --popover: #14304a;
  --border: #27465f;
  --foreground: #f5f1e6;
  --muted-foreground: #a9bfd0;
}

/* On a wide screen the bay fills the window, with a column of words beside it. */
.game {
  display: grid;
  grid-template: "stage masthead" auto "stage panel" minmax(0, 1fr) / minmax(0, 1fr) 25rem;
  height: 100dvh;
  max-width: none;
  margin: 0;
  padding: 0;
}

.masthead {
  grid-area: masthead;
  padding: 1rem 1.5rem 0.5rem;
}

.masthead h1 {
  font-size: 1.25rem;
  font-style: italic;
}

.stage {
  grid-area: stage;
  position: relative;
}

.stage canvas {
  position: absolute;
  width: 100%;
  height: 100%;
}

.panel {
  grid-area: panel;
  padding: 0.5rem 1.5rem 1.25rem;
  overflow-y: auto;
}

@media (max-width: 52rem) and (orientation: portrait) {
  .game {
    grid-template: "masthead" auto "stage" auto "panel" 1fr / minmax(0, 1fr);
    height: auto;
    min-height: 100dvh;
  }

  .stage { height: min(100vw, 62dvh) }
  .masthead, .panel { padding-inline: 1rem }
}
