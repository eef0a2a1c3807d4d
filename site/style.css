@import "stet/look";

/* The ducks' yellow, which the rules below know as --primary. */
@palette { color: #ffd23f; gray: cool }

:root {
  --radius: 12px;
  --font-heading: "Iowan Old Style", "Palatino Linotype", Palatino, Georgia, serif;
}

/* The page is always dark, and these turn the palette's grays to the blue of deep water. */
:root:has(.dark), .dark {
  --background: #0c2033;
  --card: #14304a;
  --popover: #14304a;
  --secondary: #1e3e5c;
  --muted: #14304a;
  --accent: #27465f;
  --border: #27465f;
  --foreground: #f5f1e6;
  --muted-foreground: #a9bfd0;
}

/* The sizes that make up the helm and a clue's button, and the tallest that those two can be. */
.game {
  --line-usual: 1.43; /* This is the look's own line height. */
  --line-tight: 1.3;
  --note-size: 0.875rem;
  --note-line: calc(var(--note-size) * var(--line-tight));
  --news-overlap: 0.25rem;
  --readout-size: 0.9375rem;
  --helm-button: 2.875rem;
  --helm-gap: 0.625rem;
  --meaning-size: 0.75rem;
  --clue-padding: 0.1875rem;

  /* A stacked helm in fog: its border and gaps, the news, a chain of four lines, the readout and
     the buttons. */
  --tallest-helm: calc(
    1px + 5 * var(--helm-gap)
    + var(--note-line) - 2 * var(--news-overlap)
    + 4 * var(--note-line)
    + var(--readout-size) * var(--line-usual)
    + var(--helm-button)
  );

  /* A clue's button at the pond: its name in a touch screen's 1rem, over a meaning of two lines. */
  --tallest-control: calc(
    2 * var(--clue-padding) + 1rem * var(--line-usual) + 2 * var(--meaning-size) * var(--line-tight)
  );
}

/* On a wide screen the bay fills the window, with a column of words beside it. */
.game {
  display: grid;
  grid-template:
    "stage masthead" auto
    "stage panel" minmax(0, 1fr)
    "stage helm" auto / minmax(0, 1fr) clamp(20rem, 50vw, 25rem);
  height: 100dvh;
  max-width: none;
  margin: 0;
  padding: 0;
}

.masthead {
  grid-area: masthead;
  display: flex;
  align-items: center;
  gap: 0.375rem;
  padding: 0.375rem 0.5rem 0.375rem 1.5rem;
  border-bottom: 1px solid var(--border);
}

.masthead h1 {
  font-size: 1.125rem;
  font-style: italic;
  margin: 0 auto 0 0;
}

.masthead button { flex: none }

.score {
  display: flex;
  align-items: center;
  gap: 0.375rem;
  margin: 0;
  font-size: 1.125rem;
  font-weight: 700;
  white-space: nowrap;
}

.tally { display: grid; line-height: 1 }
.score small { color: var(--muted-foreground); font-size: 0.75rem; font-weight: 400 }

.ducks { display: inline-flex; gap: 0.25em; vertical-align: middle }
.duck { width: 1.3em }
.duck.missed { filter: grayscale(1); opacity: 0.2 }

.stage {
  grid-area: stage;
  position: relative;
}

.stage canvas {
  position: absolute;
  width: 100%;
  height: 100%;
}

.stage canvas.drawable {
  cursor: crosshair;
  touch-action: none;
}

.prompt {
  position: absolute;
  inset: auto 0 1rem;
  width: fit-content;
  margin: 0 auto;
  padding: 0.4rem 1rem;
  border-radius: 2rem;
  background: var(--primary);
  color: #0c2033;
  font-weight: 600;
  pointer-events: none;
  user-select: none;
}

.prompt.high { inset: 1rem 0 auto }

.panel {
  grid-area: panel;
  padding: 1.25rem 1.5rem;
  overflow-y: auto;
  display: flex;
  flex-direction: column;
  gap: 0.875rem;
}

.panel > * { margin-block: 0 }
.panel hgroup { outline: none }

.progress {
  margin: 0 0 0.25rem;
  color: var(--muted-foreground);
  font-size: 0.75rem;
  letter-spacing: 0.1em;
  text-transform: uppercase;
}

.stages { display: flex; align-items: baseline; gap: 0.25rem }
.stages .progress { margin-inline-end: auto }
.stages span { width: 1.125rem; height: 0.375rem; border-radius: 1rem; background: var(--border) }
.stages .past { background: var(--muted-foreground) }
.stages .present { background: var(--primary) }

.pond-heading { display: flex; flex-wrap: wrap; align-items: center; justify-content: space-between; gap: 0.5rem }

.panel h2 {
  margin: 0;
  font-family: var(--font-heading);
  font-size: 2rem;
  line-height: 1.1;
}

.pond-heading h2 { font-size: 1.625rem }

.story {
  font-size: 1rem;
  line-height: 1.5;
}

.switches { display: grid; grid-template-columns: repeat(auto-fit, minmax(5.75rem, 1fr)); gap: 0 0.25rem }
.switches label, .fog { gap: 0.375rem; padding-block: 0.375rem; font-size: 0.8125rem; font-weight: 600 }
.needed { margin: 0; color: var(--primary); font-size: var(--note-size); line-height: var(--line-tight) }
.fog { width: fit-content }

.recipe {
  padding: 0.625rem 0.75rem;
  border: 1px solid var(--border);
  border-radius: var(--radius);
  color: var(--muted-foreground);
  text-align: center;
}

.recipe b { color: white }
.recipe, .show-sum { flex: none; min-height: 2.625rem; outline-offset: 0 }

.clues {
  margin: 0 -0.5rem;
  padding: 0;
  list-style: none;
}

.clues li { display: flex; align-items: center; gap: 0.25rem; margin: 0 }

.clues .plain {
  display: grid;
  grid-template-columns: 5.75rem 1fr;
  align-items: center;
  flex: 1;
  padding: 0.4rem 0.5rem;
  border-radius: 8px;
  text-align: start;
}

.clues .plain[aria-disabled="false"]:hover, .clues .plain[aria-pressed="true"] { background: var(--card) }
.clues .plain[aria-pressed="true"] { box-shadow: inset 0 0 0 1px var(--muted-foreground) }
.clues .plain[aria-disabled="true"] { opacity: 0.6 }
.clues .plain[aria-disabled="true"] .clue-name { filter: grayscale(1); text-decoration: line-through }
.clues .plain[aria-disabled="true"] small span { font-style: italic }
.clues small { color: var(--muted-foreground); font-size: 0.8125rem }

/* At the pond, a clue's meaning goes under its name, to leave room for laying it. */
.clues .layable { padding-inline-end: 0.5rem }
.clues .layable .plain { grid-template-columns: 1fr; gap: 0; padding-block: var(--clue-padding) }
.clues .layable small { font-size: var(--meaning-size); line-height: var(--line-tight) }
.clues .small, .chain button { flex: none; min-width: 2.75rem; height: 2.25rem; background: var(--secondary) }

.clue-name {
  display: flex;
  align-items: center;
  gap: 0.5rem;
}

.award {
  display: flex;
  align-items: center;
  justify-content: space-between;
  margin-bottom: 0.5rem;
  font-size: 1.5rem;
}

.award h3 {
  margin: 0;
  color: var(--primary);
  font-size: 1.125rem;
}

.working { padding: 0; list-style: none }

.working li {
  display: grid;
  grid-template-columns: 1rem 4.5rem 1fr;
  align-items: center;
  margin: 0;
  padding: 0.4rem 0;
}

.working li::before { content: "+"; color: var(--muted-foreground) }
.working li:first-child::before { content: "" }
.working li:last-child::before { content: "=" }
.working li:last-child { border-top: 1px solid var(--muted-foreground) }

.logbook { flex: none; font-size: 0.8125rem }
.logbook :is(th, td) { padding-inline: 0.375rem; white-space: nowrap }
.logbook tbody tr > :first-child { white-space: normal }
.logbook .link { text-align: start; white-space: normal }

.helm {
  grid-area: helm;
  display: grid;
  gap: var(--helm-gap);
  padding: 0.875rem 1.5rem 1.25rem;
  border-top: 1px solid var(--border);
  background: var(--background);
}

.toasts { --toasts-inset: auto 1rem 6rem auto }

/* The fog mustn't move a control. So its news has a line from the start, and words that it changes
   lie over an unseen copy of the longest that they can be. */
.fog-news {
  min-height: 1lh;
  margin: calc(-1 * var(--news-overlap)) 0;
  color: var(--primary);
  font-size: var(--note-size);
  line-height: var(--line-tight);
}
[data-room-for] { display: grid }
[data-room-for] > *, [data-room-for]::after { grid-area: 1 / 1 }
[data-room-for]::after { content: attr(data-room-for); visibility: hidden }
.recipe[data-room-for] { align-items: center }
.recipe::after { font-weight: 600 }

.chain { display: flex; align-items: center; justify-content: space-between; gap: 0.5rem }
.chain p {
  margin: 0;
  color: var(--muted-foreground);
  font-size: var(--note-size);
  line-height: var(--line-tight);
}
.chain b { color: white }

.readout { margin: 0; color: var(--muted-foreground); font-size: var(--readout-size) }
.readout b { color: var(--primary) }

.buttons { display: flex; gap: 0.5rem }
.buttons button { min-width: var(--helm-button); height: var(--helm-button); font-size: 1rem }
.buttons button:not(.primary) { background: var(--secondary) }
.buttons button:not(.primary):hover { background: var(--accent) }
.buttons .primary { flex: 1; font-weight: 700 }

@media (prefers-reduced-motion: reduce) {
  .replay { display: none }
}

.help { width: min(34rem, 100vw - 1.5rem); font-size: 0.9375rem }
.help h2 { font-family: var(--font-heading); font-size: 1.5rem; outline: none }
.help h3 { font-size: 1rem }
.help p { color: var(--foreground) }
.help footer button { flex: auto }
.help .shortcuts { font-size: 0.8125rem }

.example { display: block; width: min(100%, 20rem); margin-inline: auto }
.example g { fill: currentColor }
.example path { stroke: currentColor; stroke-width: 4; stroke-linecap: round }
.example text { font-size: 13px; font-weight: 600; text-anchor: middle }

.prizes { display: flex; justify-content: space-around; padding: 0; list-style: none }
.prizes li { display: grid; justify-items: center; gap: 0.25rem; margin: 0 }

/* Windows. The rules above are for a large one, and three separate questions adapt them. A window
   gets each row that it fits, and a row with a + only adds to the question above it.

   Question   Width         Height       What changes
   Stacked?   to 35rem      any          The bay goes above the words, and so it does in an upright
                                         window up to 52rem wide
    + zoomed  to 35rem      to 28rem     The helm scrolls with the words, and there's no prompt
   Small?     to 52rem  or  to 32rem     The prompt keeps to the very edge
    + narrow  to 52rem      any          The side margins shrink
    + tight   to 32rem  or  to 32rem     The panel's gaps, heading and story shrink
   Short?     any           to 40rem     The chain takes the readout's place
    + touch   any           to 16rem     The masthead loses its padding, on a touch screen */

/* Stacked. The words scroll between the bay and the helm, which both stay in sight. */
@media (max-width: 35rem), (max-width: 52rem) and (orientation: portrait) {
  .game {
    --bay-height: min(100vw, 56dvh);
    display: flex;
    flex-direction: column;
    height: auto;
    min-height: 100dvh;
  }

  .stage { position: sticky; top: 0; z-index: 1; height: var(--bay-height) }
  .panel { flex: 1 }
  .helm { position: sticky; bottom: 0; padding-block: var(--helm-gap) }

  /* There's little room under the bay, so a round's verdict comes before its heading and switches. */
  .panel:has(.verdict) > :is(.pond-heading, .switchboard) { order: 1 }

  /* A control that gets the focus is brought out from under the two, and so is a refusal. The
     margins have to leave room in the window for the tallest control, or the browser won't scroll. */
  .panel :is(button, input, .needed) {
    --clearance: 0.375rem;
    --above: calc(var(--bay-height) + var(--clearance));
    --below: round(var(--tallest-helm) + var(--clearance), 0.25rem);
    scroll-margin-top: var(--above);
    scroll-margin-bottom: min(var(--below), 100dvh - var(--above) - round(var(--tallest-control), 0.25rem));
  }

  /* Zoomed. The helm would leave the words no room, and the prompt would cover a clue. */
  @media (max-width: 35rem) and (max-height: 28rem) {
    .helm { position: static }
    .prompt { display: none }
  }
}

/* Small. The prompt would cover a clue anywhere else. */
@media (max-width: 52rem), (max-height: 32rem) {
  .prompt { bottom: 0; padding-block: 0.125rem; border-radius: 0.5rem 0.5rem 0 0; font-size: 0.75rem }
  .prompt.high { top: 0; border-radius: 0 0 0.5rem 0.5rem }

  /* Narrow. */
  @media (max-width: 52rem) {
    .masthead, .panel, .helm { padding-inline: 1rem }
  }

  /* Tight. */
  @media (max-width: 32rem), (max-height: 32rem) {
    .panel { padding-top: 0.75rem; gap: 0.625rem }
    .panel h2 { font-size: 1.625rem }
    .story { font-size: 0.9375rem; line-height: 1.4 }
  }
}

/* Short. The readout can go, since the arrow's own name repeats it. */
@media (max-height: 40rem) {
  .helm:has(.chain) { gap: 0.375rem; padding-block: 0.5rem }
  .chain p { font-size: 0.75rem }
  .chain + .readout { position: absolute; width: 1px; height: 1px; overflow: hidden; clip-path: inset(50%) }

  /* Touch. Its taller masthead would leave less room than one clue's button. */
  @media (max-height: 16rem) and (pointer: coarse) {
    .masthead { padding-block: 0 }
  }
}
