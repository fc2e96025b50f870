@import "stet/look";

@palette { color: #f7bd52; gray: cool }

:root {
  --font-heading: "Didot", "Bodoni 72", Georgia, "Liberation Serif", serif;
  --radius: 10px;
  --gold: #f7bd52;
  --jade: #4fdcc0;
  --night: #0a0e24;
  --pane: #0d1232b8;
  --edge: #a9c7ff2b;
}

.gold { --crew: var(--gold) }
.jade { --crew: var(--jade) }
.pearl { --cable: #e6ecfa }
.rose { --cable: #ff8fb3 }
.iris { --cable: #a99dff }

/* It's always night at the hotel, so index.html asks for the dark look. */
body {
  --background: #0f1433;
  --card: #161c42;
  --secondary: #272f5e;
  --popover: #161c42;
  --muted-foreground: #aeb9dc;
  background: none;
}

html { background: var(--night) }

body::before {
  content: "";
  position: fixed;
  inset: 0;
  z-index: -1;
  background:
    url(./skyline.svg) bottom / 900px auto repeat-x,
    url(./stars.svg) top / 640px auto repeat-x,
    linear-gradient(#080b20, #171d4a 50%, #46306a 82%, #96527a);
}

main {
  display: grid;
  grid-template-columns: minmax(0, 103dvh) 24rem;
  grid-template-rows: auto minmax(0, 1fr);
  justify-content: center;
  column-gap: clamp(1rem, 3vw, 3rem);
  height: 100dvh;
  padding-inline: 1rem;
}

.stage { position: relative; grid-area: 1 / 1 / 3; align-self: end }
.board { display: block; width: 100%; user-select: none; touch-action: pinch-zoom; -webkit-tap-highlight-color: transparent }

.panel {
  display: flex;
  flex-direction: column;
  gap: 0.75rem;
  min-height: 0;
  padding-block: 0.75rem;
  overflow-y: auto;
  container-type: inline-size;
}

.panel > .alert { margin: 0 }
.toolbar { display: flex; flex-wrap: wrap; justify-content: space-between }
.toolbar button { gap: 0.25rem; padding-inline: 0.25rem }

/* A disabled button would swallow a tap that should drop a preview. */
@media (any-pointer: coarse) { .toolbar button:disabled { pointer-events: none } }

main > header { display: flex; align-items: center; justify-content: space-between; margin-top: 0.9rem }
main > header button { background: none }
h1 { margin: 0; color: #f3dcb2; font-size: 1.75rem; font-weight: 400; letter-spacing: 0 }

h2 {
  margin: 0;
  color: var(--muted-foreground);
  font: 600 0.72rem var(--font-sans);
  letter-spacing: 0.12em;
  text-transform: uppercase;
}

dialog { width: min(36rem, 100vw - 1rem) }
dialog h2 { color: #f3dcb2; font: 1.5rem var(--font-heading); letter-spacing: 0; text-transform: none }

/* The hotel grows with the window, so on a large screen the words do too. */
@media (min-width: 1500px) and (min-height: 900px) {
  html { font-size: 120% }
}

/* A small phone that's held sideways keeps the panel beside the hotel, and narrows it. */
@media (560px <= width <= 700px) and (height <= 500px) {
  main { grid-template-columns: minmax(0, 103dvh) 18rem; column-gap: 0.5rem; padding-inline: 0.25rem }
  main > header { margin-top: 0.25rem }
  h1 { font-size: 1.3rem }
  .panel { gap: 0.5rem; padding-top: 0.25rem }
}

/* Any other narrow window has the panel under the hotel. */
@media (width < 560px), (width <= 700px) and (height > 500px), (max-aspect-ratio: 1) {
  main { grid-template: none / minmax(0, 46rem); align-content: start; height: auto; min-height: 100svh; padding: 0.5rem }
  main > header { margin: 0 0.25rem }
  h1 { font-size: 1.4rem }

  /* A swipe on the hotel doesn't scroll, so it mustn't fill a short screen. */
  .stage { grid-area: auto; justify-self: center; width: min(100%, 77svh) }

  @media (orientation: portrait) {
    /* The result goes under the hotel, which makes room for it if it has to. */
    main:has(.result) .stage { max-width: calc(100svh - 17rem) }
    main:has(.alert + .result) .stage { max-width: calc(100svh - 20.5rem) }

    /* A lesson's brief would push a tap's preview off the screen, so the news goes above it. */
    .panel:has(.brief):not(:has(.result)) > :is(.alert, .news) { order: -1 }
  }
}
