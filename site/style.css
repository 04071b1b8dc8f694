@import "stet/look";
@palette { color: #e9c47a; gray: cool }

/* The layouts switch at a height of 38.75rem, in four media queries below. That's the 620 pixels of
   README.md and the tests, at a browser's usual font size of 16. A query can't read a variable, so
   change all four together. */

/* The page is always dark, since a bright surround would wash out the faintest bows. */
:root {
  color-scheme: dark;
  --background: light-dark(#fff, #11141c);
  --popover: light-dark(#fff, #191d28);
  --line: #2a3040;
  --gold: #f0cd85;
  --font-heading: "Iowan Old Style", "Palatino Linotype", Palatino, Georgia, serif;
}

h1, h2, h3 { font-family: var(--font-heading); font-weight: 500; letter-spacing: 0 }
h2 { font-size: 1.75rem }
hgroup p, .aside { color: var(--muted-foreground) }
.aside { margin: 0; font-size: 0.875rem }
button.primary { background: var(--gold); color: #1d1708 }
main button:not(.plain) { min-height: 2.75rem; padding-inline: 1.1rem }

/* The frame */

.page { max-width: calc(1200px + 2rem); margin-inline: auto; padding: 0 1rem 1rem }
.masthead { display: flex; flex-wrap: wrap; align-items: center; gap: 0 1.5rem; min-height: 4rem }
.masthead h1 { margin: 0 auto 0 0; font-size: 1.5rem; font-style: italic }

.storm-number { color: var(--muted-foreground); font-size: 0.875rem }
.parts { display: flex; gap: 1.25rem; margin: 0; padding: 0; list-style: decimal inside }
.parts li { margin: 0; color: var(--muted-foreground); font-size: 0.875rem }
.parts [aria-current="step"] { color: var(--gold); font-weight: 600 }
.give-up { display: flex; margin: 1rem auto 0; color: var(--muted-foreground) }
.questions { display: contents }

.panel {
  display: grid;
  grid-template-columns: minmax(0, 2fr) minmax(0, 1fr) auto;
  align-items: center;
  gap: 1rem 2.5rem;
  max-width: none;
  padding-top: 1.25rem;
}

.panel .row { display: grid; grid-template-columns: auto 1fr; gap: 0.5rem }
.panel .row > :not(.ghost, .ghost + *) { grid-column: 1 / -1 }

.dial output { color: var(--gold); font-variant-numeric: tabular-nums }
.dial input { width: 100%; accent-color: var(--gold) }

/* The wide sky. In a short window it shrinks, to leave room for the panel below it. */

.stage {
  position: relative;
  aspect-ratio: 1200 / 580;
  max-width: max(34rem, (100dvh - 13.5rem) * 1200 / 580);
  margin-inline: auto;
  isolation: isolate;
  overflow: hidden;
  border-radius: 12px;
  background: #262c3c;
}

.stage > * { position: absolute; inset: 0; width: 100%; height: 100% }
.stage svg, .rain { z-index: 1 }
.markers { cursor: crosshair; touch-action: none }
.marker { fill: #fff; stroke: #11141c; stroke-width: 1.5; stroke-linejoin: round }
.marker.placed { opacity: 0.45 }

/* The windows */

.looking { display: grid; justify-items: center; gap: 1.75rem; padding-top: clamp(0.5rem, 6vh, 4rem); text-align: center }
.looking hgroup { max-width: 40rem }
.looking hgroup p { font-size: 1rem }
.looking h2 strong { scroll-margin-top: 0.75rem }
.examples { display: grid; grid-template-columns: repeat(2, minmax(0, 288px)); gap: clamp(1rem, 4vw, 3rem) }
@media (min-width: 640px) { .examples-colors { grid-template-columns: repeat(4, minmax(0, 288px)); gap: 1rem } }
figure { margin: 0 }
figcaption { margin-top: 0.6rem; text-align: center }
.pane { display: block; width: 100%; height: auto; border-radius: 50% }

/* A window keeps its size on every screen, so only zoom or a dense screen resamples its pixels. */
.eyepiece { position: relative; padding: 28px; margin-inline: -28px }
.eyepiece .pane { width: 288px; transition: opacity 180ms }
.eyepiece.shut .pane { opacity: 0; transition: none }
.eyepiece svg { position: absolute; inset: 0; width: 100%; height: 100% }
.eyepiece path { stroke: var(--line); stroke-width: 3; stroke-linecap: round }
.eyepiece .answered { stroke: #8b93a7 }
.eyepiece .answered.yes { stroke: var(--gold) }

/* A shut window is the gray of its cloud, so the eye doesn't have to adjust to each one. */
.eyepiece::before { content: ""; position: absolute; z-index: -1; inset: 29px; border-radius: 50%; background: #747c8a }

.answers { flex-wrap: nowrap }
.answers button { width: 10rem; height: 3.25rem; gap: 0.75rem; font-size: 1rem; touch-action: manipulation }
@media (hover: none) { .replies kbd { display: none } }

/* Where there's room, "Take back" is beside the answers, so that it's in sight whenever they are. */
.replies { display: grid; place-items: center; gap: 0.5rem 0.75rem }
.take-back { touch-action: manipulation }

@media (min-width: 640px) and (height >= 38.75rem) { /* 620 pixels */
  .replies { grid-template-columns: 1fr auto 1fr; width: 100% }
  .answers { grid-column: 2 }
  .take-back { justify-self: start }
}

.ladder { color: var(--muted-foreground); font-size: 0.875rem }
.ladder ol { display: flex; gap: 0.25rem; margin: 0.4rem 0 0; padding: 0; list-style: none }
.ladder li { width: 2rem; margin: 0; border-radius: 1rem; line-height: 1.6rem }
.ladder [aria-current="true"] { background: var(--line); color: var(--gold); font-weight: 600 }

/* The report */

.report { display: grid; grid-template-columns: minmax(0, 1fr); gap: 2.5rem; padding-top: 1rem }
.report details p { max-width: 46rem; margin-top: 0.75rem; color: var(--muted-foreground) }
.summary { display: grid; grid-template-columns: repeat(auto-fit, minmax(min(26rem, 100%), 1fr)); gap: 2rem 4rem }
.summary hgroup p, .headline p:not(.aside) { font-size: 1rem }
.summary h3, .group { font-size: 1.5rem }
.headline .aside { margin-top: 0.5rem }
.verdict { color: var(--gold); font-size: 2.5rem; outline: none }

.figures { display: grid; grid-template-columns: 1fr 1fr; gap: 1rem; margin: 0 }
.figures dt { color: var(--muted-foreground); font-size: 0.875rem }
.figures dd { margin: 0; font: 1.9rem / 1.2 var(--font-heading) }
.figures small { font: 0.875rem var(--font-sans) }

.toolbar {
  position: sticky;
  z-index: 1;
  bottom: 0;
  display: flex;
  align-items: center;
  justify-content: space-between;
  gap: 1rem;
  margin-bottom: -1rem;
  padding-block: 0.75rem;
  border-top: 1px solid var(--line);
  background: var(--background);
}

.toolbar .dial { flex: 0 1 22rem; gap: 0 }

/* The boosted picture lies over the real one, and comes up slowly the first time. */
.boosted { animation: unveil 2.5s 0.8s backwards }
@keyframes unveil { from { filter: opacity(0) } }

.unveiling .stage { width: 100%; max-width: none }
.end path { stroke: var(--gold); stroke-width: 2.5; stroke-dasharray: 5 4 }
.end text { fill: var(--gold); font-size: 16px; dominant-baseline: central; paint-order: stroke; stroke: #11141caa; stroke-width: 3 }
.findings { display: grid; grid-template-columns: repeat(auto-fit, minmax(min(20rem, 100%), 1fr)); gap: 1rem 4rem }
.findings h3 { margin: 0 0 0.25rem; font-size: 1.25rem }
.findings p { margin: 0; font-size: 1rem }

.gallery { display: grid; grid-template-columns: repeat(8, minmax(0, 1fr)); gap: 1.25rem 1rem; margin: 0; padding: 0; list-style: none }
.group { margin: 1rem 0 0 }
.gallery li { margin: 0 }
.tile { display: grid; grid-template-columns: minmax(0, 1fr); gap: 0.5rem; width: 100%; padding: 0; background: none; cursor: zoom-in }
.tile .caption { display: flex; align-items: center; justify-content: center; gap: 0.4rem; font-size: 0.8rem; white-space: nowrap }
.layers { position: relative; aspect-ratio: 1; border-radius: 50%; background: var(--line); outline-offset: 2px }
.layers .pane { position: absolute; inset: 0 }
.tile:is(.is-missed, .is-imagined, :hover) .layers { outline: 2px solid var(--edge) }

dialog.close-up { width: 60rem; max-width: calc(100vw - 2rem) }
.close-up hgroup p { font-size: 1rem }
.triptych { display: grid; grid-template-columns: repeat(auto-fit, min(288px, 100%)); justify-content: center; gap: 1rem; margin-block: 1rem }

/* A bow is a full dot and an empty window is a ring. A mistake is orange. */
.is-found, .is-dismissed { --edge: #86c8e8 }
.is-missed, .is-imagined { --edge: #ff9a62 }
.is-found, .is-missed { --fill: var(--edge) }
.is-imagined, .is-dismissed { --fill: var(--background) }

.chart figcaption { margin: 0.5rem 0; color: var(--muted-foreground); text-align: start }
.chart svg { width: 100%; overflow: visible }
.chart text { fill: var(--muted-foreground); font-size: 12px; text-anchor: end; dominant-baseline: central }
.chart .rung { stroke: var(--line) }
.chart .limit { stroke: var(--gold); stroke-width: 1.5; stroke-dasharray: 5 4 }
.chart polyline { fill: none; stroke: #59627a; stroke-width: 1.5 }
.chart circle { fill: var(--fill); stroke: var(--edge); stroke-width: 2 }

.legend { display: flex; flex-wrap: wrap; gap: 0.25rem 1.25rem; margin: 0.5rem 0 0; padding: 0; font-size: 0.875rem }
.legend li { display: flex; align-items: center; gap: 0.4rem; margin: 0 }
.dot { flex: none; width: 11px; height: 11px; border: 2px solid var(--edge); border-radius: 50%; background: var(--fill) }
.dash { width: 1.25rem; border-top: 2px dashed var(--gold) }

/* Small screens */

@media (max-width: 52rem) {
  .chart text { font-size: 18px }
  .masthead { padding-block: 0.75rem }
  .masthead h1 { font-size: 1.25rem }
  .panel { grid-template-columns: minmax(0, 1fr) }
  .looking { gap: 1rem; padding-top: 0 }
  .take-back kbd { display: none }
  h2 { font-size: 1.4rem }
  .gallery { grid-template-columns: repeat(4, minmax(0, 1fr)); gap: 1rem 0.6rem }
  .marker { stroke: #fff; stroke-width: 8 }
  .toolbar { margin-inline: -1rem; padding-inline: 1rem }
  .end text { font-size: 30px }
  .stage, .unveiling .stage { width: auto; margin-inline: -1rem; max-width: none; border-radius: 0 }
}

/* A view that's too low for the buttons to go under the circle has everything beside it. The page is
   no higher than the view, so it can't be left scrolled from the briefing. */

@media (min-width: 640px) and (height < 38.75rem) { /* 620 pixels */
  .page:has(.eyepiece) {
    display: grid;
    grid-template-columns: 320px minmax(0, 21rem);
    grid-template-rows: 1fr repeat(3, auto) 1fr;
    justify-content: center;
    gap: 0 clamp(0.5rem, 12vw - 4.5rem, 3rem);
    height: 100dvh;
    padding: 0 0.5rem;

    main, .looking { display: contents }
    .masthead, .looking hgroup, .replies, .ladder { grid-column: 2; padding-block: 1.25dvh }
    .masthead { align-self: end; justify-content: center; column-gap: 0.75rem; min-height: 0 }
    .masthead h1 { width: 100%; font-size: 1rem; text-align: center }
    .parts { gap: 0.75rem }
    .looking h2 { font-size: 1.125rem }
    .replies { grid-template-columns: minmax(0, 1fr) }
    .answers { width: 100% }
    .answers button { flex: 1; min-width: 0; padding-inline: 0 }
    .take-back { min-height: 2.25rem }
    .ladder ol { justify-content: center }
    .give-up { align-self: start; margin-block: 0 }

    /* The ticks are shortened, to fit between the circle and the edge of the lowest view. */
    .eyepiece { grid-area: 1 / 1 / -1; align-self: center; margin: 0; padding: 16px }
    .eyepiece::before { inset: 17px }
    .eyepiece svg { z-index: -1 }
    .eyepiece path { stroke-dasharray: 6 11; stroke-dashoffset: -5 }
  }
}

/* A small tablet has the slider beside its buttons, and shrinks the wide sky to keep them in sight. */

@media (640px <= width <= 52rem) and (height >= 38.75rem) { /* 620 pixels */
  .page:has(.markers) {
    --sky-width: min(100% + 2rem, (100dvh - 17rem) * 1200 / 580);

    .stage { width: var(--sky-width); margin-inline: calc(50% - var(--sky-width) / 2) }
    .panel { grid-template-columns: minmax(0, 1fr) auto }
    .panel hgroup { grid-column: 1 / -1 }
    .panel .row { display: flex }
  }
}

/* In a view that's too low for the panel to go under the wide sky, the sky takes the room that the
   controls leave. The page is no higher than the view, so none of them can be scrolled away. */

@media (min-width: 640px) and (height < 38.75rem) { /* 620 pixels */
  .page:has(.markers) {
    --sky-width: min(100vw - 13rem, (100dvh - 6.5rem) * 1200 / 580, 1200px);

    display: grid;
    grid-template-columns: var(--sky-width) minmax(0, 21rem);
    grid-template-rows: 2.5rem minmax(0, 1fr) 2.25rem 4rem;
    justify-content: center;
    column-gap: 0.75rem;
    max-width: none;
    height: 100dvh;
    padding: 0 0.5rem;

    main, .panel { display: contents }
    .masthead { grid-column: 1 / -1; min-height: 0; padding: 0 }
    .masthead h1 { font-size: 1rem }
    .stage { grid-area: 2 / 1 / 4; align-self: center; width: 100%; max-width: none; margin: 0; border-radius: 12px }
    .marker { stroke: #fff; stroke-width: 8 }
    .panel hgroup { grid-area: 2 / 2; align-self: center }
    .panel hgroup p { font-size: 0.8125rem; line-height: 1.3 }
    .panel h2 { font-size: 1.125rem }
    .give-up { grid-area: 3 / 2; margin: 0 auto }
    .dial, .panel .row { grid-area: 4 / 1 / auto / -1; align-self: center }
    .dial { width: calc(100% - 22rem); gap: 0 }
    .panel .row { display: flex; justify-self: end }
    .panel .row button { padding-inline: 0.75rem }
  }
}
