@import "stet/look";

@palette { color: #f7bd52; gray: cool }

/* It's always night at the hotel. */
:root {
  color-scheme: dark;
  --font-heading: "Didot", "Bodoni 72", Georgia, "Liberation Serif", serif;
  --radius: 10px;
  --background: #0f1433;
  --card: #161c42;
  --popover: #161c42;
  --muted-foreground: #aeb9dc;
  --night: #0a0e24;
  --pane: #0d1232b8;
  --edge: #a9c7ff2b;
}

.gold { --crew: #f7bd52 }
.jade { --crew: #4fdcc0 }
.pearl { --cable: #e6ecfa }
.rose { --cable: #ff8fb3 }
.iris { --cable: #a99dff }

body {
  min-height: 100dvh;
  background:
    url(./skyline.svg) bottom / 900px auto repeat-x fixed,
    url(./stars.svg) top / 640px auto repeat-x fixed,
    linear-gradient(#080b20, #171d4a 50%, #46306a 82%, #96527a) fixed;
}

main {
  display: grid;
  grid-template-columns: minmax(0, 103dvh) 24rem;
  justify-content: center;
  column-gap: clamp(1rem, 3vw, 3rem);
  height: 100dvh;
  padding-inline: 1rem;
}

.stage { position: relative; align-self: end }
.board { display: block; width: 100%; user-select: none }

.panel {
  display: flex;
  flex-direction: column;
  gap: 0.75rem;
  min-height: 0;
  padding-block: 1rem;
  overflow-y: auto;
}

h1 { margin: 0; color: #f3dcb2; font-size: 1.75rem; font-weight: 400; letter-spacing: 0 }

h2 {
  margin: 0;
  color: var(--muted-foreground);
  font: 600 0.72rem var(--font-sans);
  letter-spacing: 0.12em;
  text-transform: uppercase;
}

/* It has room for two lines of news, so that the buttons under it keep still. */
.news { flex: none; min-height: 4.4rem; padding-inline: 0.25rem }
.news strong { font: 1.25rem var(--font-heading) }
.news p { margin: 0.15rem 0 0; color: var(--muted-foreground); line-height: 1.35 }

@media (max-width: 860px) {
  main { grid-template-columns: minmax(0, 40rem); align-content: start; height: auto; padding: 0.5rem }
}
