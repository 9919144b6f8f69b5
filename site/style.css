@import "stet/look";

@palette { color: #e9a23b; gray: warm }

:root {
  --font-heading: "Iowan Old Style", "Palatino Linotype", Palatino, Georgia, serif;
  --font-size: 14px;
  --radius: 8px;

  /* The jar is as large as will fit above the time bar. */
  --jar-width: clamp(280px, min((100dvh - 96px) * 0.59, 100vw - 820px), 600px);
  --side-width: 64px;
}

body {
  color-scheme: dark;
  background: radial-gradient(ellipse 45% 70% at 50% 45%, #2b2a25, #131210) #131210 fixed;
}

/* The jar stands in the middle, with what you do on its left, and the shelf and what you learn on
   its right. */
.bench {
  display: grid;
  grid-template:
    "title middle shelf" min-content
    "tools middle shelf" auto
    "tools middle notes" 1fr
    / minmax(290px, 340px) auto minmax(290px, 380px);
  justify-content: space-evenly;
  gap: 1rem 1.5rem;
  min-height: 100dvh;
  padding: 1rem 1.25rem 0.4rem;
  background: none;
}

.title { grid-area: title }
.shelf { grid-area: shelf }
.tools { grid-area: tools }
.notes { grid-area: notes }

/* The jar stays in sight while the panels scroll. */
.middle {
  grid-area: middle;
  align-self: start;
  position: sticky;
  top: 1rem;
  width: calc(var(--jar-width) + 2 * var(--side-width));
}

.empty-bench {
  padding-block: 25dvh;
  text-align: center;
}

.title h1 {
  margin: 0 0 0.3rem;
  font-size: 2rem;
  font-weight: 500;
  line-height: 1.15;
  color: transparent;
  background: linear-gradient(90deg, #58cdbd, #f09830 30%, #faeece 48%, #e2649c 68%, #9cbe34 92%) text;
  width: fit-content;
}

.title p {
  margin: 0;
  color: var(--muted-foreground);
}

.title .alert { margin-top: 0.6rem }

.panels {
  display: flex;
  flex-direction: column;
  gap: clamp(0.6rem, 2.2dvh - 0.3rem, 1.6rem);
}

.panels h2 {
  display: flex;
  justify-content: space-between;
  margin: 0 0 0.45rem;
  font: 600 0.75rem var(--font-sans);
  letter-spacing: 0.09em;
  text-transform: uppercase;
  color: var(--muted-foreground);
}

.panels h2 span {
  font-weight: 400;
  letter-spacing: 0;
  text-transform: none;
}

/* In a high-contrast theme, Stet's look gives a pressed button the theme's own pair of colors. */
@media (forced-colors: none) {
  .panels button[aria-pressed="true"] {
    box-shadow: inset 0 0 0 1.5px var(--primary);
    background: color-mix(in srgb, var(--primary) 16%, transparent);
  }
}

.buttons {
  display: flex;
  flex-wrap: wrap;
  gap: 0.3rem;
}

.buttons > button {
  flex: auto;
  gap: 0.3rem;
  padding-inline: 0.45rem;
  font-size: 0.85rem;
}

.hint {
  margin: 0.45rem 0 0;
  font-size: 0.85rem;
  line-height: 1.4;
  color: var(--muted-foreground);
}

/* A question may have a jar's name in it, which can be one long word. */
dialog.confirm { overflow-wrap: anywhere }

.microbe-teal { --microbe: #3fc1b0 }
.microbe-rust { --microbe: #e8802a }
.microbe-cream { --microbe: #faeece }
.microbe-purple { --microbe: #b5399a }
.microbe-green { --microbe: #7fbe34 }
.microbe-black { --microbe: #0c0a0e }

/* What's about the jar as it is now fades while the time-lapse shows its past. */
[inert] {
  opacity: 0.25;
  transition: opacity 0.3s;
}

@media (width >= 1700px) and (height >= 950px) {
  :root { --font-size: 16px }

  .bench { grid-template-columns: 400px auto 400px }
}

/* On a tablet, both sets of panels are beside the jar. */
@media (width < 1140px) {
  :root { --jar-width: clamp(200px, min((100dvh - 96px) * 0.59, 100vw - 500px), 600px) }

  .bench {
    grid-template:
      "middle title" auto
      "middle shelf" auto
      "middle tools" auto
      "middle notes" 1fr
      / auto minmax(290px, 380px);
  }
}

/* On a phone, everything is in one column, with the tools just under the jar. */
@media (width < 720px) {
  :root {
    --side-width: 56px;
    --jar-width: min(100vw - 2 * var(--side-width) - 16px, 380px);
  }

  .bench {
    grid-template: "title" "shelf" "middle" "tools" "notes" 1fr / minmax(0, 30rem);
    padding: 0.75rem 8px 2rem;
  }

  .title,
  .shelf,
  .tools,
  .notes { padding-inline: 0.4rem }

  .title h1 { font-size: 1.6rem }

  .middle {
    position: static;
    justify-self: center;
  }
}
