@import "stet/look";
@palette { color: #e9c47a; gray: cool }

/* The page is always dark, since a bright surround would wash out the faintest bows. */
:root {
  color-scheme: dark;
  --background: #11141c;
  --card: #191d28;
  --gold: #f0cd85;
  --font-heading: "Iowan Old Style", "Palatino Linotype", Palatino, Georgia, serif;
}

h1, h2, h3 { font-family: var(--font-heading); font-weight: 500; letter-spacing: 0 }
h2 { font-size: 1.75rem }
hgroup p, .aside { color: var(--muted-foreground) }
.aside { font-size: 0.875rem }
button.primary { background: var(--gold); color: #1d1708 }
main button:not(.plain) { min-height: 2.75rem; padding-inline: 1.1rem }

/* The frame */

.page { max-width: calc(1200px + 2rem); margin-inline: auto; padding: 0 1rem 1rem }
.masthead { display: flex; flex-wrap: wrap; align-items: center; gap: 0 1.5rem; min-height: 4rem }
.masthead h1 { margin: 0 auto 0 0; font-size: 1.5rem; font-style: italic }

.parts { display: flex; gap: 1.25rem; margin: 0; padding: 0; list-style: decimal inside }
.parts li { margin: 0; color: var(--muted-foreground); font-size: 0.875rem }
.parts [aria-current="step"] { color: var(--gold); font-weight: 600 }

.panel {
  display: grid;
  grid-template-columns: minmax(0, 2fr) minmax(0, 1fr) auto;
  align-items: center;
  gap: 1rem 2.5rem;
  max-width: none;
  padding-top: 1.25rem;
}

.dial output { color: var(--gold); font-variant-numeric: tabular-nums }
.dial input { width: 100%; accent-color: var(--gold) }

/* The wide sky. In a short window it shrinks, to leave room for the panel below it. */

.stage {
  position: relative;
  aspect-ratio: 1200 / 580;
  max-width: max(34rem, (100dvh - 13.5rem) * 1200 / 580);
  margin-inline: auto;
  overflow: hidden;
  border-radius: 12px;
  background: #262c3c;
}

.stage > * { position: absolute; inset: 0; width: 100%; height: 100% }
.markers { cursor: crosshair; touch-action: none }
.marker { fill: #fff; stroke: #11141c; stroke-width: 1.5; stroke-linejoin: round }
.marker.placed { opacity: 0.45 }

@media (max-width: 52rem) {
  .masthead { padding-block: 0.75rem }
  .masthead h1 { font-size: 1.25rem }
  .panel { grid-template-columns: minmax(0, 1fr) }
  .panel .primary { flex: 1 }
  .stage { margin-inline: -1rem; max-width: none; border-radius: 0 }
}
