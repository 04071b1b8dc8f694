@import "stet/look";
@palette { color: #e9c47a; gray: cool }

/* The page is always dark, since a bright surround would wash out the faintest bows. */
:root {
  color-scheme: dark;
  --background: #11141c;
  --card: #191d28;
  --gold: #f0cd85;
  --font-heading: "Iowan Old Style", "Palatino Linotype", Palatino, Georgia, serif;
}

h1, h2, h3 { font-family: var(--font-heading); font-weight: 500; letter-spacing: 0 }
h2 { font-size: 1.75rem }
hgroup p, .aside { color: var(--muted-foreground) }
.aside { font-size: 0.875rem }
button.primary { background: var(--gold); color: #1d1708 }
main button:not(.plain) { min-height: 2.75rem; padding-inline: 1.1rem }

/* The frame */

.page { max-width: calc(1200px + 2rem); margin-inline: auto; padding: 0 1rem 1rem }
.masthead { display: flex; flex-wrap: wrap; align-items: center; gap: 0 1.5rem; min-height: 4rem }
.masthead h1 { margin: 0 auto 0 0; font-size: 1.5rem; font-style: italic }

.storm-number { color: var(--muted-foreground); font-size: 0.875rem }
.parts { display: flex; gap: 1.25rem; margin: 0; padding: 0; list-style: decimal inside }
.parts li { margin: 0; color: var(--muted-foreground); font-size: 0.875rem }
.parts [aria-current="step"] { color: var(--gold); font-weight: 600 }

.panel {
  display: grid;
  grid-template-columns: minmax(0, 2fr) minmax(0, 1fr) auto;
  align-items: center;
  gap: 1rem 2.5rem;
  max-width: none;
  padding-top: 1.25rem;
}

.dial output { color: var(--gold); font-variant-numeric: tabular-nums }
.dial input { width: 100%; accent-color: var(--gold) }

/* The wide sky. In a short window it shrinks, to leave room for the panel below it. */

.stage {
  position: relative;
  aspect-ratio: 1200 / 580;
  max-width: max(34rem, (100dvh - 13.5rem) * 1200 / 580);
  margin-inline: auto;
  overflow: hidden;
  border-radius: 12px;
  background: #262c3c;
}

.stage > * { position: absolute; inset: 0; width: 100%; height: 100% }
.markers { cursor: crosshair; touch-action: none }
.marker { fill: #fff; stroke: #11141c; stroke-width: 1.5; stroke-linejoin: round }
.marker.placed { opacity: 0.45 }

/* The windows */

.looking { display: grid; justify-items: center; gap: 1.75rem; padding-top: clamp(0.5rem, 6vh, 4rem); text-align: center }
.looking hgroup { max-width: 40rem }
.looking hgroup p { font-size: 1rem }
.examples { display: grid; grid-template-columns: repeat(2, minmax(0, 288px)); gap: clamp(1rem, 4vw, 3rem) }
figure { margin: 0 }
figcaption { margin-top: 0.6rem; text-align: center }
.pane { display: block; width: 100%; height: auto; border-radius: 50% }

/* A window is never scaled, so each of its pixels is shown as it was computed. */
.eyepiece { position: relative; padding: 28px; margin-inline: -28px }
.eyepiece .pane { width: 288px; transition: opacity 180ms }
.eyepiece.shut .pane { opacity: 0; transition: none }
.eyepiece svg { position: absolute; inset: 0; width: 100%; height: 100% }
.eyepiece path { stroke: #2c3242; stroke-width: 3; stroke-linecap: round }
.eyepiece .answered { stroke: #8b93a7 }
.eyepiece .answered.yes { stroke: var(--gold) }

/* A shut window is the gray of its cloud, so the eye doesn't have to adjust to each one. */
.eyepiece::before { content: ""; position: absolute; z-index: -1; inset: 29px; border-radius: 50%; background: #747c8a }

.answers { flex-wrap: nowrap }
.answers button { width: 10rem; height: 3.25rem; gap: 0.75rem; font-size: 1rem; touch-action: manipulation }
@media (hover: none) { .answers kbd { display: none } }

.ladder { color: var(--muted-foreground); font-size: 0.875rem }
.ladder ol { display: flex; gap: 0.25rem; margin: 0.4rem 0 0; padding: 0; list-style: none }
.ladder li { width: 2rem; margin: 0; border-radius: 1rem; line-height: 1.6rem }
.ladder [aria-current="true"] { background: #2c3242; color: var(--gold); font-weight: 600 }

@media (max-width: 52rem) {
  .masthead { padding-block: 0.75rem }
  .masthead h1 { font-size: 1.25rem }
  .panel { grid-template-columns: minmax(0, 1fr) }
  .panel .primary { flex: 1 }
  .stage { margin-inline: -1rem; max-width: none; border-radius: 0 }
}
